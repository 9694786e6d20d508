import test_tabs { BrowserTab, css }
import ../rules/attempt { Attempt }
import ../rules/suite { Suite }
import ../rules/testing/deserved { deserved_points }
import ../rules/testing/samples { correct, rounds_down }
import ../rules/testing/stopwatch { Stopwatch }
import ../simulation/night { Night }
import ./console {
  finish, forward, give_credit, mend, night_after, open_after, open_records, replace_test,
  skip_limit_and_mend, text_of,
}

with test_tabs

fn was_misjudged_by_midnight(attempt: Attempt) -> Bool {
  attempt.stage is :reported(report)
    and report.at <= 14_400
    and attempt.program.answer(:part_hour) is 6 | 9
}

test "a faulty test that's replaced after the end reopens every grade, and then mends it" {
  set_time_limit(240s)
  tab = open_after(0)
  finish(tab)
  expect text_of(tab, ".ending h2") == "The queue is empty, but part_hour is still wrong."
  expect text_of(tab, "#final .value") == "300"

  night = Night.unattended(5)
  var waited = 0, on_time = 0, wrong = 0
  for folder in night.grader.folders {
    if deserved_points(folder, Suite(correct)) != deserved_points(folder, Suite(rounds_down)) {
      wrong += 1
    }

    last = folder.attempts.last_where(it => it.submitted_at <= 14_400) else continue
    if last.stage is :reported(report) { waited += report.at - last.submitted_at }
    on_time += 1
  }

  expect Summary.of(night).longest_silence == 26 * 60 + 34
  waits = "{span(night.waits.max() else 0)} | 27 min | {span(waited / on_time)}"
  unattended = "{waits} | {wrong} | {clock(night.now())}"
  expect text_of(tab, ".mine") == unattended

  replace_test(tab, "part_hour", 9)
  expect text_of(tab, "#final .value") == "0" and tab.count(css(".seat.grade-obsolete")) == 300
  finish(tab)
  told = night.grader.folders.count(folder => folder.attempts.any(was_misjudged_by_midnight))
  expect text_of(tab, ".ending h2") == "Every grade is final, and right. Get some sleep."
  expect text_of(tab, ".ending hgroup p")
    == "{wrong} grades changed, and {told} students were misled before the deadline."
  expect text_of(tab, ".mine").starts_with("{waits} | 0 | 2:")
  expect text_of(tab, ".ending dd b") == unattended and text_of(tab, "#final .value") == "300"

  // The waits are ties, and the reruns made the night longer.
  expect text_of(tab, ".better") == "0" and tab.texts(css(".worse")) == [tab.texts(css(".mine"))[4]]
}

test "once the last audit is done, the count of the misled is exact, and nothing is left to run" {
  set_time_limit(240s)
  tab = open_after(30, decisions: mend())
  finish(tab)
  expect text_of(tab, ".ending hgroup p")
    == "91 grades changed, and 155 students were misled before the deadline."
  expect tab.texts(css(".owner")) == List.filled_by(6, i => "Machine {i + 1} is idle")
  expect text_of(tab, "#backlog") == "There's nothing to run."
  expect text_of(tab, "#oldest dd") == "– | nobody is waiting"
  open_records(tab, "Queue")
  expect tab.is_visible("The queue is empty.")
}

test "a student whom two tests misled has two rows in Misled, and is counted once" {
  set_time_limit(240s)
  tab = open_after(30, decisions: mend())
  replace_test(tab, "overnight", 20)
  forward(tab, 30)
  replace_test(tab, "overnight", 23)
  finish(tab)
  expect text_of(tab, "#clock, .ending hgroup p")
    == "3:11 am | 79 grades changed, and 181 students were misled before the deadline."
  open_records(tab, "Misled")
  expect text_of(tab, "#records [role=status]") == "1–10 of 326"
}

test "a decision after submissions have closed doesn't move the peak wait" {
  set_time_limit(240s)
  tab = open_after(130)
  tab.click("Fair turns")
  finish(tab)
  expect tab.texts(css(".mine"))[0] == "27 min"
}

test "with skipping, limits and a mended test, nobody goes 50 minutes without a result" {
  set_time_limit(240s)
  decisions = skip_limit_and_mend()
  var night = night_after(10), stopwatch = Stopwatch()
  while not night.is_over() {
    for decision in decisions {
      if decision.at == night.now() { expect night.decide(decision.choice) }
    }

    night.run_until(night.now() + 1)
    stopwatch.watch(night.grader)
  }

  expect stopwatch.longest < 50 * 60

  tab = open_after(30, decisions: decisions)
  finish(tab)
  expect text_of(tab, ".ending dl > :nth-child(1) > *")
    == "Peak wait for a newcomer | {span(night.waits.max() else 0)} | 27 min with nobody on duty"
  expect text_of(tab, ".ending dl > :nth-child(2) > *")
    == "Longest silence | {span(stopwatch.longest)} | 27 min with nobody on duty"
  expect text_of(tab, ".worse") == span(stopwatch.longest) and tab.count(css(".better")) == 4
  expect text_of(tab, ".ending h2") == "Every grade is final, and right. Get some sleep."
  expect tab.texts(css(".mine"))[3] == "0" and text_of(tab, "#final .value") == "300"
}

test "the ending offers credit, and says what it gave, whenever that was chosen" {
  set_time_limit(240s)
  offer = "grades would rise with credit for anyone misled. Choose who gets credit"
  raised = "Credit raised 35 grades, by 520 points in all. 9 {offer}"
  tab = open_after(30, decisions: skip_limit_and_mend())
  finish(tab)
  expect text_of(tab, "#credit-given") == "Credit raised no grades. 44 {offer}"
  figures = text_of(tab, ".mine, #final .value")
  expect figures.ends_with(" | 0 | 12:47 am | 300")
  tab.click("Choose who gets credit")
  expect tab.is_visible("Who gets credit for part_hour?")

  give_credit(tab, "Right code failed")
  expect text_of(tab, "#credit-given") == raised and text_of(tab, ".mine, #final .value") == figures
  give_credit(tab, "Anyone misled")
  expect text_of(tab, "#credit-given") == "Credit raised 44 grades, by 655 points in all."
  expect text_of(tab, ".mine, #final .value") == figures

  early = open_after(30, decisions: skip_limit_and_mend())
  give_credit(early, "Right code failed")
  finish(early)
  early.reload()
  expect text_of(early, "#credit-given") == raised
  expect text_of(early, ".mine, #final .value") == figures

  open_records(early, "Your decisions")
  early.click(css("#decisions li:last-child button"))
  finish(early)
  expect text_of(early, "#credit-given") == "Credit raised no grades. 44 {offer}"
}

fn rows_of_changes(tab: BrowserTab) -> Text {
  open_records(tab, "Changed grades")
  text_of(tab, "[aria-selected=true] .badge")
}

test "a wrong replacement that's put right adds rows, but no changed grades" {
  set_time_limit(240s)
  tab = open_after(30, decisions: mend())
  finish(tab)
  expect text_of(tab, ".ending hgroup p").starts_with("91 grades changed, ")
  replace_test(tab, "overnight", 32)
  forward(tab, 10)
  replace_test(tab, "overnight", 23)
  finish(tab)
  expect text_of(tab, ".ending hgroup p").starts_with("91 grades changed, ")
  expect rows_of_changes(tab) == "647"
}

test "a grade that credit puts back where it was hasn't changed" {
  set_time_limit(240s)
  tab = open_after(30, decisions: mend())
  finish(tab)
  give_credit(tab, "Anyone misled")
  expect text_of(tab, ".ending hgroup p").starts_with("91 grades changed, ")
  give_credit(tab, "Nobody")
  expect text_of(tab, ".ending hgroup p").starts_with("91 grades changed, ")
  expect rows_of_changes(tab) == "183"
}
