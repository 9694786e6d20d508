import test_tabs { css, role }
import ./console { forward, night_after, open_after, row_of, text_of }

with test_tabs

test "a review shows the last three posts of those who dispute the test" {
  set_time_limit(120s)
  tab = open_after(30)
  tab.click("Review part_hour")
  expect text_of(tab, ".forum h3") == "65 students dispute this version"
  expect tab.texts(css(".forum blockquote")) == [
    "The grader wants $6 for 121 minutes. That can't be right. Viktor Dubois, 10:57 pm",
    "Is anyone else failing part_hour with $9? Hugo Okafor, 10:58 pm",
    "Did it on paper three times. It's $9. Mateo Haddad, 10:59 pm",
  ]

  tab.click("Leave it")
  tab.click("Review overnight")
  expect text_of(tab, ".forum > *") == "0 students dispute this version"
}

test "an answer with a dollar sign and spaces is previewed, with its change and its cost" {
  set_time_limit(120s)
  tab = open_after(30)
  tab.click("Review part_hour")
  tab.type(css(".answer input"), " $9 ")
  expect tab.screen().lines().filter(line => line.contains("assert"))
    == ["(Removed) assert fee(121) == 6", "(Added) assert fee(121) == 9"]
  expect text_of(tab, ".cost h3") == "631 stored results would be obsolete"
  expect tab.texts(css(".cost li")) == [
    "108 to regrade, since they count toward a grade",
    "521 to audit on idle machines, to see who was misled",
    "2 to redo in runs under way",
    "0 to leave, since they affect nobody",
  ]

  expect text_of(tab, ".cost p")
    .ends_with("With the queue as it is, the regrades would end at 11:09 pm.")
}

test "a blank, senseless or unchanged answer replaces nothing, and nor does leaving" {
  set_time_limit(120s)
  tab = open_after(0)
  tab.click("Review part_hour")
  for typed in ["", "nine", "-3", "8.5", "99999999999999999999", "6"] {
    tab.type(css(".answer input"), "9")
    tab.type(css(".answer input"), typed)
    expect tab.is_disabled("Replace and rerun")
    is_senseless = typed is not "" | "6"
    expect tab.is_visible("Give a whole number of dollars, from 0 up.") == is_senseless
    tab.press("enter")
    expect tab.is_visible("part_hour, version 1")
  }

  expect tab.is_visible("That's what it expects already.")
  tab.type(css(".answer input"), "9")
  tab.click("Leave it")
  expect row_of(tab, 5).starts_with("part_hour | fee(121) == 6 | 1 |")
  tab.click("Review overnight")
  expect tab.value(css(".answer input")) == ""
}

test "a replacement does what its preview says" {
  set_time_limit(120s)
  tab = open_after(0)
  folders = night_after(0).grader.folders
  stored = folders.sum(it => it.attempts.count(a => a.outcome(:part_hour) is not none))
  reported = folders.sum(it => it.attempts.count(a => a.stage is :reported(_)))
  newest = folders.count(it => it.attempts.last()?.stage is some(:reported(_)))

  tab.click("Review part_hour")
  tab.type(css(".answer input"), "9")
  expect text_of(tab, ".cost h3") == "{stored} stored results would be obsolete"
  expect text_of(tab, ".cost b") == "{newest} | {reported - newest} | {stored - reported} | 0"
  expect text_of(tab, ".cost p").starts_with(
    "That's {span(stored * 10)} of machine time, where rerunning every test would take "
      + span(stored * 60)
  )

  tab.click("Replace and rerun")
  expect not tab.is_visible(role(:dialog)) and tab.is_visible("Version 2 of part_hour is in force.")
  expect row_of(tab, 5) == "part_hour | fee(121) == 9 | 2 | 15 | Not run yet | 0 | Review"
  expect tab.count(css(".seat.grade-obsolete")) == newest
  forward(tab, 10)
  expect tab.count(css(".seat.grade-obsolete")) == 0
}
