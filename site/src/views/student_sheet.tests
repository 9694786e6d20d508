import test_tabs { css, wait }
import ../rules/queue { Policy }
import ../rules/testing/class_of_seven { after_choosing }
import ../rules/testing/samples { wrong_overnight }
import ../rules/testing/scenes { ann, bob, eve, grader_with, submit_at, ten_pm }
import ../simulation/programs { with_bugs }
import ./console {
  finish, forward, give_credit, mend, night_after, open_after, open_records, open_sheet_of,
  open_student, replace_test, text_of,
}

with test_tabs

test "a sheet says when its student has submitted nothing" {
  set_time_limit(120s)
  tab = open_after(0)
  folders = night_after(0).grader.folders
  open_student(tab, folders.find_where(it => it.attempts.is_empty()) else 0)
  expect tab.is_visible("They haven't submitted anything yet.")
}

test "a last on-time attempt has no Skip button, even with a late one after it" {
  set_time_limit(120s)
  tab = open_after(100)
  folders = night_after(100).grader.folders
  student = folders.find_where(it => it.attempts.size > 30 and it.attempts.any(a => a.is_late()))
    else panic("a flooder ran past midnight")
  on_time = folders[student].attempts.count(it => it.submitted_at <= 14_400)
  open_student(tab, student)
  expect text_of(tab, ".attempt .badge") == "Late, −20 | Last on time"
  expect not tab.is_visible("Skip attempt {on_time} by {name_of(student)}")

  tab.click("Skip attempt {on_time - 1} by {name_of(student)}")
  expect tab.texts(css(".attempt p"))[2] == "Skipped for a newer attempt."
  tab.click("Limit this student")
  tab.click("Close")
  expect text_of(tab, "#submitted dd").ends_with(" 1 skipped") and tab.is_visible("1 limited")
}

test "a sheet shows what the student was told, and the clock holds while it's open" {
  set_time_limit(120s)
  tab = open_after(0)

  // This student's only attempt is right, was run at once, and fails just the faulty test.
  student = night_after(0).grader.folders.find_where(it => {
    it.attempts is [only] and only.submitted_at < 5400 and only.program == with_bugs([])
  }) else panic("someone got it right first time")

  tab.click("Play")
  open_student(tab, student)
  expect text_of(tab, "dialog hgroup p") == "85 points · Provisional"
  expect text_of(tab, ".attempt p") == "Told after 1 min that 7 of 8 passed."
  expect tab.texts(css(".attempt i")).join("") == "✓✓✓✓✕✓✓✓"
  expect text_of(tab, ".attempt small") == "Failed: part_hour"
  wait(3s)
  tab.press("escape")
  wait(1050ms)
  expect text_of(tab, "#clock") == "10:31 pm"

  tab.click("Pause")
  replace_test(tab, "part_hour", 9)
  open_student(tab, student)
  expect text_of(tab, "dialog hgroup p") == "85 points · Needs a rerun"
  expect tab.texts(css(".attempt i")).join("") == "✓✓✓✓↻✓✓✓"
  expect text_of(tab, ".attempt small") == "Obsolete: part_hour"
  tab.press("escape")
  forward(tab, 10)
  open_student(tab, student)
  expect text_of(tab, "dialog hgroup p, .score") == "100 points · Provisional | 100 points"
  expect text_of(tab, ".misled") == "They were wrongly told that part_hour failed."
}

test "a sheet says when each attempt's rerun is due" {
  set_time_limit(120s)
  tab = open_after(90, decisions: mend())
  open_sheet_of(tab, "Bruno Rossi")
  for (number, due) in [(1, "2:11 am"), (2, "2:15 am"), (3, "2:20 am")] {
    expect text_of(tab, ".attempt:nth-last-child({number}) p").ends_with(" Rerun due at {due}.")
  }
}

test "a sheet names the earliest report that earned credit, and says if it's yet to be rerun" {
  var grader = after_choosing(:right_code_failed)
  since = "They have credit for part_hour, since the report on attempt"
  expect describe_credit(eve, grader) == ["{since} 2 at 10:11 pm wrongly said that it failed."]
  expect describe_credit(bob, grader) == []

  expect grader.give_credit(:part_hour, :anyone_misled) and grader.replace_test(:part_hour, 10)
  expect describe_credit(eve, grader) == [
    "{since} 1 at 10:01 pm wrongly said that it passed. That goes by a result that's yet to be rerun.",
  ]
}

test "a sheet says what earned credit, and what an attempt scores with it" {
  set_time_limit(120s)
  tab = open_after(0)

  // This student's only attempt was run at once, and has just the bug that the faulty test passes.
  folders = night_after(0).grader.folders
  student = folders.find_where(it => {
    it.attempts is [only] and only.submitted_at < 5400 and only.program == with_bugs([:part_hour])
  }) else panic("someone shared the staff's bug")

  // They'd revise once they heard of a regrade, so it's left until they can't.
  forward(tab, 130)
  replace_test(tab, "part_hour", 9)
  finish(tab)
  open_student(tab, student)
  shown = "dialog hgroup p, .credit, .score, .with-credit"
  expect text_of(tab, shown) == "85 points · Final | 85 points"
  tab.press("escape")

  give_credit(tab, "Anyone misled")
  open_student(tab, student)
  told_at = clock(folders[student].attempts[0].submitted_at + 60)
  expect text_of(tab, shown)
    == "100 points · Final | They have credit for part_hour, since the report on attempt 1 at "
      + "{told_at} wrongly said that it passed. | 85 points | With credit, it scores 100."
}

test "a sheet says which attempt had the same code" {
  var grader = grader_with(Policy { reuses_results: true })
  for at in [ten_pm, ten_pm + 300] { submit_at(edit grader, at, ann, program: wrong_overnight) }
  attempts = grader.folders[ann].attempts
  expect attempts.map(it => progress(it, none)) == [
    "Told after 1 min that 7 of 8 passed.",
    "Same code as attempt 1. Told at once that 7 of 8 passed.",
  ]
}

test "a sheet shows a reused attempt, unless the decision is taken back" {
  set_time_limit(120s)
  tab = open_after(0)
  tab.click("Reuse results")
  forward(tab, 10)
  fourth = ".attempt:nth-last-child(4)"
  for _ in 0..2 {
    open_sheet_of(tab, "Lena Varga")
    expect text_of(tab, "{fourth} :is(b, span.hint, p)")
      == "Attempt 4 | 10:30:20 pm | 55 points | Same code as attempt 1. Told at once that 5 of 8 passed."
    tab.reload()
  }

  open_records(tab, "Your decisions")
  tab.click("Go back to before this")
  forward(tab, 10)
  expect text_of(tab, "#clock") == "10:40 pm" and tab.texts(css(".owner")).has("Lena Varga")
  open_sheet_of(tab, "Lena Varga")
  expect tab.count(css("{fourth} .mark-running")) == 1
  expect not tab.has_text(css("dialog"), "Same code")
}
