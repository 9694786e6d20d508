import test_tabs
import ../../rules/assignment { everyone }
import ../../rules/testing/deserved { deserved_points }
import ../../rules/testing/scenes { eleven_pm }
import ../../simulation/night { Decision }
import ../console {
  finish, give_credit, mend, night_after, open_after, open_records, row_of, search,
  skip_limit_and_mend, text_of,
}
import ./first_fault { answers, skip_and_mend_at_once, was_misjudged }

with test_tabs

test "until a test is replaced, no grade has changed" {
  set_time_limit(120s)
  tab = open_after(0)
  open_records(tab, "Changed grades")
  expect tab.is_visible("No rerun has changed a grade.")
}

test "after a correction, Changed grades says whose grade moved, and by how much" {
  set_time_limit(180s)
  tab = open_after(0, decisions: skip_and_mend_at_once())
  finish(tab)
  early = night_after(0).grader.folders
  grader = night_after(300, decisions: skip_and_mend_at_once()).grader

  // Regrades begin with the oldest attempt that counts.
  open_records(tab, "Changed grades")
  changed =
    everyone.filter(it => early[it].attempts.last() is some(newest) and was_misjudged(newest))
  oldest = changed.min_by(student => early[student].attempts.last()?.submitted_at else 0) else 0
  regraded = early[oldest].attempts.last() else panic("they submitted")
  in_the_end = deserved_points(grader.folders[oldest], grader.suite) else 0
  (after, change) = if answers(regraded, 9) {
    (regraded.score() + 15, "+15")
  } else {
    (regraded.score() - 15, "−15")
  }

  expect row_of(tab, 1)
    == "{name_of(oldest)} | part_hour | A regrade | 10:30 pm | {regraded.score()} | {after} "
      + "| {change} | {in_the_end} points · Final"

  rises = grader.changes.count(it => early[it.student].attempts.last() is some(a) and answers(a, 9))
  expect text_of(tab, "#records .hint")
    == "A regrade has raised a grade {rises} times, and lowered one {grader.changes.size - rises} times."
}

test "each row of Changed grades says what moved the grade" {
  set_time_limit(240s)
  tab = open_after(30, decisions: skip_limit_and_mend())
  give_credit(tab, "Right code failed")
  finish(tab)
  give_credit(tab, "Nobody")
  open_records(tab, "Changed grades")

  choice = Decision { at: eleven_pm, choice: :give_credit(:part_hour, :right_code_failed) }
  changes = night_after(180, decisions: skip_limit_and_mend() + [choice]).grader.changes
  (audits, regrades) =
    (changes.filter(it => it.cause == :audit), changes.filter(it => it.cause == :regrade))
  rises = regrades.count(it => it.after > it.before)
  expect text_of(tab, "#records .hint")
    == "A regrade has raised a grade {rises} times, and lowered one {regrades.size - rises} times. "
      + "An audit has raised a grade {audits.size} times, and lowered one 0 times. "
      + "Your choice has raised a grade 0 times, and lowered one 35 times."
  expect text_of(tab, "[aria-selected=true] .badge") == "{changes.size + 35}"

  // The student whom the first audit raised was lowered again by the last choice.
  name = name_of(audits[0].student)
  search(tab, name)
  expect text_of(tab, "#records tbody tr > :nth-child(3)").ends_with("An audit | Your choice")
  expect text_of(tab, "#records tbody .badge").ends_with("+15 | −15")
}

test "a search finds a row by its change and its grade now, as well as the rest" {
  set_time_limit(120s)
  tab = open_after(90, decisions: mend())
  open_records(tab, "Changed grades")
  for (words, count) in [
    ("", 91),
    ("part_hour regrade", 91),
    ("+15", 27),
    ("−15", 64),
    ("-15", 64),
    ("Provisional", 49),
    ("Waiting", 42),
  ] {
    search(tab, words)
    expect text_of(tab, "#records [role=status]") == "1–10 of {count}"
  }
}
