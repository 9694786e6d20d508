// Who was misled before the deadline. It goes by stored results alone, so the list grows as reruns
// come in, and is whole once there are none left to do.
import ./assignment { Student, Test }
import ./attempt { Attempt, Report }
import ./deadline { midnight }
import ./folder { Folder }
import ./grader { Grader }
import ./queue { work_needed }
import ./suite { Suite }

// How the student's last on-time attempt does in the test as it is now.
pub type Upshot = not_known_yet | passes | broke_working_code | kept_a_bug

// `told_at` and `told_passed` are from the first report that's known to be wrong. While a rerun
// could show that another came first, `told_passed` is none.
pub data Misled { student: Student, test: Test, told_at: Int, told_passed: Bool?, upshot: Upshot }

// A report is wrong if it came by midnight, and running the current test afresh would contradict
// it. The claims below all rest on this. The other spec functions that they use end the file.
spec fn is_wrong(report: Report, attempt: Attempt, test: Test, suite: Suite) -> Bool {
  report.at <= 14_400
    and report.passed[Int(test)] != (attempt.program.answer(test) == suite.current(test).expected)
}

pub fn find_misled(grader: Grader) -> List<Misled> {
  // A row's time, and its verdict if it has one, are from a wrong report that its student heard.
  claim every row in result {
    quotes_a_wrong_report(row, grader.folders[row.student], grader.suite)
  }

  // Where there's a verdict, no wrong report came earlier, whatever the reruns have yet to show.
  claim every row in result {
    row.told_passed is none
      or has_no_wrong_report_before(row, grader.folders[row.student], grader.suite)
  }

  // A verdict is held back just while a report that came by then has yet to be rerun.
  claim every row in result {
    (row.told_passed is none) == awaits_a_rerun(row, grader.folders[row.student], grader.suite)
  }

  // So nobody is left wondering once their reruns are done.
  claim every row in result {
    row.told_passed is not none or any index in 0..grader.folders[row.student].attempts.size {
      work_needed(grader.folders[row.student], index, grader.suite) is some(:regrade | :audit)
    }
  }

  // Nobody is left out whose attempt has been found to have misled them about a replaced test.
  claim every test in Test.all {
    has_rows_for_first(grader.folders.size, test, grader, result)
  }

  var found = List<Misled>()
  for at, test in Test.all {
    if not grader.suite.was_replaced(test) { continue }
    for student, folder in grader.folders {
      invariant every done in Test.all[..at] {
        has_rows_for_first(grader.folders.size, done, grader, found)
      }

      invariant has_rows_for_first(student, test, grader, found)

      if misled_by(test, student, folder, grader.suite) is some(misled) { found.push(misled) }
    }
  }

  found
}

fn misled_by(test: Test, student: Student, folder: Folder, suite: Suite) -> Misled? {
  claim (result is none)
    == every attempt in folder.attempts { not was_misleading(attempt, test, suite) }
  claim if result is some(row) {
    row.student == student and row.test == test and quotes_a_wrong_report(row, folder, suite)
  }

  claim every attempt in folder.attempts {
    if result is some(row) and misleading_report(attempt, test, suite) is some(other) {
      row.told_at <= other.at
    }
  }

  claim if result is some(row) {
    (row.told_passed is none) == awaits_a_rerun(row, folder, suite)
  }

  claim if result is some(row) {
    row.told_passed is none or has_no_wrong_report_before(row, folder, suite)
  }

  // A replacement can hold up one run and not the next, so reports needn't come in order of
  // attempt.
  reports = folder.attempts.filter_map(it => misleading_report(it, test, suite))
  report = try reports.min_by(it => it.at)

  // Until it's rerun, any attempt that had been reported by then could hold an earlier one.
  might_not_be_first = folder.attempts.any(it => {
    it.stage is :reported(first) and first.at <= report.at and not it.has_current(test, suite)
  })

  told_passed: Bool? = if might_not_be_first { none } else { report.passed[Int(test)] }
  Misled { student, test, told_at: report.at, told_passed, upshot: upshot_for(folder, test, suite) }
}

fn upshot_for(folder: Folder, test: Test, suite: Suite) -> Upshot {
  last = folder.attempts.last_where(attempt => not attempt.is_late())
    else panic("an attempt that was reported by midnight was on time")
  if not last.has_current(test, suite) { return :not_known_yet }
  if last.passed(test) { return :passes }
  once_worked = folder.attempts.any(it => was_misleading(it, test, suite) and it.passed(test))
  if once_worked { :broke_working_code } else { :kept_a_bug }
}

pub fn was_misleading(attempt: Attempt, test: Test, suite: Suite) -> Bool {
  misleading_report(attempt, test, suite) is not none
}

// The first report, by midnight, that the attempt's current result contradicts.
fn misleading_report(attempt: Attempt, test: Test, suite: Suite) -> Report? {
  claim if result is some(first) {
    attempt.reports().has(first) and is_wrong(first, attempt, test, suite)
  }

  claim every report in attempt.reports() {
    if attempt.has_current(test, suite) and is_wrong(report, attempt, test, suite) {
      result is some(first) and first.at <= report.at
    }
  }

  if not attempt.has_current(test, suite) { return none }
  passes = attempt.passed(test)
  wrong = attempt.reports().filter(it => it.at <= midnight and it.passed[Int(test)] != passes)
  wrong.min_by(it => it.at)
}

// No report is called misleading unless it was, and none that was is missed once its reruns are
// done.
pub proof fn reruns_find_the_misleading(folder: Folder, index: Size, test: Test, suite: Suite) {
  require index < folder.attempts.size

  spec attempt = folder.attempts[index]
  spec deserves_to_pass = attempt.program.answer(test) == suite.current(test).expected
  spec was_told_otherwise = any report in attempt.reports() {
    report.at <= 14_400 and report.passed[Int(test)] != deserves_to_pass
  }

  claim if was_misleading(attempt, test, suite) { was_told_otherwise }
  claim if was_told_otherwise and work_needed(folder, index, suite) is none {
    was_misleading(attempt, test, suite)
  }
}

spec fn quotes_a_wrong_report(row: Misled, folder: Folder, suite: Suite) -> Bool {
  any attempt in folder.attempts {
    any report in attempt.reports() {
      is_wrong(report, attempt, row.test, suite)
        and report.at == row.told_at
        and (row.told_passed is none or row.told_passed == report.passed[Int(row.test)])
    }
  }
}

spec fn has_no_wrong_report_before(row: Misled, folder: Folder, suite: Suite) -> Bool {
  every attempt in folder.attempts {
    every report in attempt.reports() {
      if is_wrong(report, attempt, row.test, suite) { row.told_at <= report.at }
    }
  }
}

// Whether an attempt that had been reported by the row's second has no current result in its test.
spec fn awaits_a_rerun(row: Misled, folder: Folder, suite: Suite) -> Bool {
  any attempt in folder.attempts {
    attempt.outcome(row.test)?.version != suite.current(row.test)
      and attempt.stage is :reported(first)
      and first.at <= row.told_at
  }
}

// Whether each of the first `count` students who is known to have been misled by a test has a row.
spec fn has_rows_for_first(count: Int, test: Test, grader: Grader, rows: [Misled]) -> Bool {
  grader.suite.current(test).number == 1 or every student in 0..count {
    if any attempt in grader.folders[student].attempts {
      was_misleading(attempt, test, grader.suite)
    } {
      any row in rows { row.student == student and row.test == test }
    }
  }
}
