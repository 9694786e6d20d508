import test_tabs { css, role, wait }
import ./console {
  forward, give_credit, mend, night_after, open_after, open_records, replace_test,
  skip_limit_and_mend, text_of,
}

with test_tabs

test "following the briefing takes the assistant through the night" {
  set_time_limit(180s)
  tab = open_after(0)
  tab.click("300×")
  tab.click("Start the shift")
  wait(2050ms)
  superseded = night_after(10).grader.queue().count(job => job.is_superseded)
  expect text_of(tab, ".briefing b") == "{superseded} attempts in the queue are superseded."
  tab.click("Start skipping")
  tab.click("Limit the flood")
  expect tab.is_checked("Skip superseded attempts") and tab.is_visible("0 flooding the queue")

  // The clock stops by itself when the faulty test comes to light, and only then.
  wait(6s)
  expect text_of(tab, "#clock") == "11:00 pm"
  expect tab.is_visible("The clock has stopped, because students are disputing part_hour.")
  expect text_of(tab, ".briefing b").ends_with(" students say that part_hour is wrong.")
  tab.click("Play")
  wait(250ms)
  tab.click("Pause")

  tab.click("Review the test")
  tab.type(css(".answer input"), "9")
  tab.press("enter")
  expect text_of(tab, ".briefing b")
    .starts_with("{tab.count(css(".seat.grade-obsolete"))} regrades")
  tab.click("Let them run")
  tab.click("See changed grades")
  expect tab.is_visible(css("[aria-selected=true] span", text: "Changed grades"))
  tab.click("Pause")
  forward(tab, 20)
  if tab.is_visible("Limit the flood") { tab.click("Limit the flood") }
  tab.click("See who was misled")
  expect tab.is_visible(css("[aria-selected=true] span", text: "Misled"))
}

test "once the flooders are limited, the briefing has nothing to ask but a look at the tests" {
  set_time_limit(120s)
  tab = open_after(0)
  tab.click("Skip superseded attempts")
  expect text_of(tab, ".briefing b") == "11 students are flooding the queue."
  tab.click("Limit them")
  expect text_of(tab, ".briefing b") == "Nothing needs you just now."

  // The page opens on the Tests table, so this leaves it first.
  open_records(tab, "Queue")
  tab.click("See the tests")
  expect tab.is_visible(role(:table, "Tests"))
}

test "after midnight, the briefing counts the on-time attempts in the queue, and leads to it" {
  set_time_limit(120s)
  tab = open_after(100, decisions: skip_limit_and_mend())
  expect text_of(tab, "#clock, .briefing b + span")
    == "12:10 am | The queue still has 76 on-time attempts, and no wait can make one late."
  tab.click("See the queue")
  expect tab.is_visible(role(:table, "Queue"))
}

test "while audits are left, the briefing says that at least so many were misled" {
  set_time_limit(180s)
  tab = open_after(230, decisions: mend())
  expect text_of(tab, "#clock, .briefing b + span")
    == "2:20 am | 91 grades changed, and at least 101 students were misled before the deadline."
}

test "the briefing doesn't count a grade that credit moved and then moved back" {
  set_time_limit(120s)
  tab = open_after(130, decisions: skip_limit_and_mend())
  before = text_of(tab, ".briefing p")
  expect before.starts_with("The regrades are done.")
  give_credit(tab, "Anyone misled")
  give_credit(tab, "Nobody")
  expect text_of(tab, ".briefing p") == before
}

test "a mistaken replacement is soon disputed in its turn" {
  set_time_limit(120s)
  tab = open_after(0)
  replace_test(tab, "daily_cap", 21)
  forward(tab, 10)
  expect text_of(tab, ".briefing b").ends_with(" students say that daily_cap is wrong.")
}

test "once the regrades are done, the briefing offers credit beside its other news" {
  set_time_limit(240s)
  tab = open_after(30, decisions: skip_limit_and_mend())
  expect text_of(tab, ".briefing b").contains("regrades to go") and tab.count(css(".offer")) == 0

  forward(tab, 70)
  var night = night_after(100, decisions: skip_limit_and_mend())
  listed = night.grader.changes.size
  expect night.decide(:give_credit(:part_hour, :anyone_misled))
  expect text_of(tab, ".briefing b") == "The deadline has passed."
  expect text_of(tab, ".offer").trim()
    == "{night.grader.changes.size - listed} grades would rise with credit for anyone misled. "
      + "Choose who gets credit"

  tab.click("Choose who gets credit")
  expect tab.is_visible("Who gets credit for part_hour?")
  give_credit(tab, "Anyone misled")
  expect tab.count(css(".offer")) == 0
}
