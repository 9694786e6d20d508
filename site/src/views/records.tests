import test_tabs { css }
import ../rules/assignment { everyone }
import ../rules/attempt { Attempt }
import ../rules/misled { find_misled }
import ../rules/testing/deserved { deserved_points }
import ../rules/testing/scenes { eleven_pm }
import ../simulation/names { name_of }
import ../simulation/night { Decision, shift_start }
import ./console {
  finish, give_credit, mend, night_after, open_after, open_records, replace_test, row_of, search,
  skip_limit_and_mend, text_of,
}
import ./wording { clock }

with test_tabs

fn answers(attempt: Attempt, fee: Int) -> Bool { attempt.program.answer(:part_hour) == fee }

// The faulty version passes a 6 and fails a 9. It's right to fail anything else.
fn was_misjudged(attempt: Attempt) -> Bool {
  attempt.stage is :reported(_) and (answers(attempt, 6) or answers(attempt, 9))
}

test "until a test is replaced, no grade has changed and nobody is misled" {
  set_time_limit(120s)
  tab = open_after(0)
  open_records(tab, "Changed grades")
  expect tab.is_visible("No rerun has changed a grade.")
  open_records(tab, "Misled")
  expect tab.is_visible("Nobody is known to have been misled.")
}

test "after a correction, the lists say whose grade changed and who was misled" {
  set_time_limit(180s)
  tab = open_after(0)
  tab.click("Skip superseded attempts")
  replace_test(tab, "part_hour", 9)
  open_records(tab, "Misled")
  expect text_of(tab, "#records .hint").contains("The list may grow")
  finish(tab)
  expect not text_of(tab, "#records .hint").contains("The list may grow")

  early = night_after(0).grader.folders
  told = everyone.filter(student => early[student].attempts.any(was_misjudged))
  first = told.min_by(student => name_of(student)) else panic("somebody was told")
  some(:reported(report)) =
    early[first].attempts.first_where(was_misjudged)?.stage else panic("they were told")
  verdict = if report.passed[4] { "Wrong code passed" } else { "Right code failed" }
  grader = night_after(300, decisions: [
    Decision { at: shift_start, choice: :skip_superseded(true) },
    Decision { at: shift_start, choice: :replace(:part_hour, 9) },
  ]).grader
  last = grader.folders[first].attempts.last_where(it => it.submitted_at <= 14_400)
  upshot = if last is some(attempt) and answers(attempt, 9) { "Passes" } else { "Fails" }
  expect text_of(tab, "[aria-selected=true] .badge") == "{told.size}"
  expect row_of(tab, 1)
    == "{name_of(first)} | part_hour | {verdict} | {clock(report.at)} | {upshot} | No"

  // Regrades begin with the oldest attempt that counts.
  open_records(tab, "Changed grades")
  changed = told.filter(it => early[it].attempts.last() is some(newest) and was_misjudged(newest))
  oldest = changed.min_by(student => early[student].attempts.last()?.submitted_at else 0) else 0
  regraded = early[oldest].attempts.last() else panic("they submitted")
  in_the_end = deserved_points(grader.folders[oldest], grader.suite) else 0
  (after, change) = if answers(regraded, 9) {
    (regraded.score() + 15, "+15")
  } else {
    (regraded.score() - 15, "−15")
  }

  expect row_of(tab, 1)
    == "{name_of(oldest)} | part_hour | A regrade | 10:30 pm | {regraded.score()} | {after} "
      + "| {change} | {in_the_end} points · Final"

  rises = grader.changes.count(it => early[it.student].attempts.last() is some(a) and answers(a, 9))
  expect text_of(tab, "#records .hint")
    == "A regrade has raised a grade {rises} times, and lowered one {grader.changes.size - rises} times."
}

test "each row of Changed grades says what moved the grade" {
  set_time_limit(240s)
  tab = open_after(30, decisions: skip_limit_and_mend())
  give_credit(tab, "Right code failed")
  finish(tab)
  give_credit(tab, "Nobody")
  open_records(tab, "Changed grades")

  choice = Decision { at: eleven_pm, choice: :give_credit(:part_hour, :right_code_failed) }
  changes = night_after(180, decisions: skip_limit_and_mend() + [choice]).grader.changes
  (audits, regrades) =
    (changes.filter(it => it.cause == :audit), changes.filter(it => it.cause == :regrade))
  rises = regrades.count(it => it.after > it.before)
  expect text_of(tab, "#records .hint")
    == "A regrade has raised a grade {rises} times, and lowered one {regrades.size - rises} times. "
      + "An audit has raised a grade {audits.size} times, and lowered one 0 times. "
      + "Your choice has raised a grade 0 times, and lowered one 35 times."
  expect text_of(tab, "[aria-selected=true] .badge") == "{changes.size + 35}"

  // The student whom the first audit raised was lowered again by the last choice.
  name = name_of(audits[0].student)
  search(tab, name)
  expect text_of(tab, "#records tbody tr > :nth-child(3)").ends_with("An audit | Your choice")
  expect text_of(tab, "#records tbody .badge").ends_with("+15 | −15")
}

fn failed_by_midnight_though_right(attempt: Attempt) -> Bool {
  answers(attempt, 9) and attempt.reports().any(it => it.at <= 14_400 and not it.passed[4])
}

test "Misled shows who has credit, even while another replacement has emptied its list" {
  set_time_limit(240s)
  tab = open_after(30, decisions: skip_limit_and_mend())
  finish(tab)
  give_credit(tab, "Right code failed")
  grader = night_after(180, decisions: skip_limit_and_mend()).grader
  covered = everyone.filter(it => grader.folders[it].attempts.any(failed_by_midnight_though_right))
  listed = find_misled(grader).map(it => it.student).sorted_by(it => name_of(it))
  marks = listed[..10].map(it => if covered.has(it) { "Yes" } else { "No" })
  expect marks.has("Yes") and marks.has("No")
  expect text_of(tab, "#records tbody tr > :last-child") == marks.join(" | ")
  expect tab.count(css(".unlisted")) == 0

  replace_test(tab, "part_hour", 10)
  open_records(tab, "Misled")
  expect text_of(tab, ".unlisted summary")
    == "{covered.size} more students have credit for part_hour, from results that are yet to be rerun"
  tab.press_in(css(".unlisted summary"), "enter")
  expect tab.texts(css(".unlisted button")) == covered.map(it => name_of(it)).sorted()
}

// The columns that a search leaves out on purpose.
const unsearched: List<Text> = ["At", "Attempt", "Submitted", "Result due", "Why there", "Skip"]

test "in every table, a row is found by a search for all that it shows" {
  set_time_limit(480s)
  tab = open_after(90, decisions: mend())
  give_credit(tab, "Anyone misled")
  open_records(tab, each("Queue", "Students", "Changed grades", "Misled"))
  headings = tab.texts(css("#records thead th"))
  cells = tab.texts(css("#records tbody tr > *"))
  expect cells.size == 10 * headings.size
  for row in cells.chunks(headings.size) {
    var words = List<Text>()
    for i, heading in headings {
      if not unsearched.has(heading) { words.push(row[i]) }
    }

    search(tab, words.join(" "))
    expect text_of(tab, "#records tbody tr > *").contains(row.join(" | "))
  }
}

test "on a phone, Misled has room for the whole of its longest outcome" {
  set_time_limit(120s)
  tab = open_after(60, decisions: skip_limit_and_mend())
  open_records(tab, "Misled")
  search(tab, "though")
  outcome = css("#records tbody tr:first-child .status")
  expect tab.texts(outcome) == ["Fails, though an earlier one worked"]
  for width in [320, 360, 390] {
    tab.resize(width, 740)
    (words, row) =
      (tab.bounding_box(outcome), tab.bounding_box(css("#records tbody tr:first-child")))
    expect words.x + words.width <= row.x + row.width and not tab.overflows_horizontally(outcome)
  }
}
