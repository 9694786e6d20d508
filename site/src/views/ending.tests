import test_tabs { css }
import ../rules/samples { correct, rounds_down }
import ../rules/steps { deserved_points }
import ../rules/suite { Suite }
import ../simulation/night { Night }
import ./console { finish, open_after, replace_test, text_of }

with test_tabs

test "a faulty test that's replaced after the end reopens every grade, and then mends it" {
  set_time_limit(240s)
  tab = open_after(0)
  finish(tab)
  expect text_of(tab, ".ending h2") == "The queue is empty, but part_hour is still wrong."
  expect text_of(tab, "#final .value") == "300"

  night = Night.unattended(5)
  var waited = 0, on_time = 0, wrong = 0
  for folder in night.grader.folders {
    if deserved_points(folder, Suite(correct)) != deserved_points(folder, Suite(rounds_down)) {
      wrong += 1
    }

    last = folder.attempts.last_where(it => it.submitted_at <= 14_400) else continue
    if last.stage is :reported(report) { waited += report.at - last.submitted_at }
    on_time += 1
  }

  waits = "25 min | {span(waited / on_time)}"
  unattended = "{waits} | {wrong} | {clock(night.now())}"
  expect text_of(tab, ".mine") == unattended

  replace_test(tab, "part_hour", 9)
  expect text_of(tab, "#final .value") == "0" and tab.count(css(".seat.grade-obsolete")) == 300
  finish(tab)
  told = night.grader.folders.count(it => it.attempts[0].stage is :reported(r) and r.at <= 14_400)
  expect text_of(tab, ".ending h2") == "Every grade is final, and right. Get some sleep."
  expect text_of(tab, ".ending hgroup p")
    == "{wrong} grades changed, and {told} students were misled before the deadline."
  expect text_of(tab, ".mine").starts_with("{waits} | 0 | 2:")
  expect text_of(tab, ".ending dd b") == unattended and text_of(tab, "#final .value") == "300"
}
