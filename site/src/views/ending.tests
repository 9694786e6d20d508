import test_tabs { css }
import ../rules/samples { correct, rounds_down }
import ../rules/steps { deserved_points }
import ../rules/suite { Suite }
import ../simulation/night { Night }
import ./console { finish, open_after, replace_test, text_of }
import ../rules/attempt { Attempt }

with test_tabs

fn was_misjudged_by_midnight(attempt: Attempt) -> Bool {
  attempt.stage is :reported(report)
    and report.at <= 14_400
    and attempt.program.answer(:part_hour) is 6 | 9
}

test "a faulty test that's replaced after the end reopens every grade, and then mends it" {
  set_time_limit(240s)
  tab = open_after(0)
  finish(tab)
  expect text_of(tab, ".ending h2") == "The queue is empty, but part_hour is still wrong."
  expect text_of(tab, "#final .value") == "300"

  night = Night.unattended(5)
  var waited = 0, on_time = 0, wrong = 0
  for folder in night.grader.folders {
    if deserved_points(folder, Suite(correct)) != deserved_points(folder, Suite(rounds_down)) {
      wrong += 1
    }

    last = folder.attempts.last_where(it => it.submitted_at <= 14_400) else continue
    if last.stage is :reported(report) { waited += report.at - last.submitted_at }
    on_time += 1
  }

  waits = "{span(night.waits.max() else 0)} | {span(waited / on_time)}"
  unattended = "{waits} | {wrong} | {clock(night.now())}"
  expect text_of(tab, ".mine") == unattended

  replace_test(tab, "part_hour", 9)
  expect text_of(tab, "#final .value") == "0" and tab.count(css(".seat.grade-obsolete")) == 300
  finish(tab)
  told = night.grader.folders.count(folder => folder.attempts.any(was_misjudged_by_midnight))
  expect text_of(tab, ".ending h2") == "Every grade is final, and right. Get some sleep."
  expect text_of(tab, ".ending hgroup p")
    == "{wrong} grades changed, and {told} students were misled before the deadline."
  expect text_of(tab, ".mine").starts_with("{waits} | 0 | 2:")
  expect text_of(tab, ".ending dd b") == unattended and text_of(tab, "#final .value") == "300"
}

test "a decision after submissions have closed doesn't move the peak wait" {
  set_time_limit(240s)
  tab = open_after(130)
  tab.click("Fair turns")
  finish(tab)
  expect tab.texts(css(".mine"))[0] == "27 min"
}
