// Who was misled before the deadline. It goes by stored results alone, so the list grows as reruns
// come in, and is whole once there are none left to do.
import ./assignment { Student, Test }
import ./attempt { Attempt, Report }
import ./deadline { midnight }
import ./folder { Folder }
import ./grader { Grader }
import ./queue { work_needed }
import ./suite { Suite }

// How the student's last on-time attempt does in the test as it is now.
pub type Upshot = not_known_yet | passes | broke_working_code | kept_a_bug

// `told_at` and `told_passed` are from the first report that was wrong.
pub data Misled { student: Student, test: Test, told_at: Int, told_passed: Bool, upshot: Upshot }

// The first report, by midnight, that the attempt's current result contradicts.
fn misleading_report(attempt: Attempt, test: Test, suite: Suite) -> Report? {
  if not attempt.has_current(test, suite) { return none }
  passes = attempt.passed(test)
  attempt.reports().first_where(it => it.at <= midnight and it.passed[Int(test)] != passes)
}

pub fn was_misleading(attempt: Attempt, test: Test, suite: Suite) -> Bool {
  misleading_report(attempt, test, suite) is not none
}

// No report is called misleading unless it was, and none that was is missed once its reruns are
// done.
pub proof fn reruns_find_the_misleading(folder: Folder, index: Size, test: Test, suite: Suite) {
  require index < folder.attempts.size

  spec attempt = folder.attempts[index]
  spec deserves_to_pass = attempt.program.answer(test) == suite.current(test).expected
  spec was_told_otherwise = any report in attempt.reports() {
    report.at <= midnight and report.passed[Int(test)] != deserves_to_pass
  }

  claim if was_misleading(attempt, test, suite) { was_told_otherwise }
  claim if was_told_otherwise and work_needed(folder, index, suite) is none {
    was_misleading(attempt, test, suite)
  }
}

pub fn find_misled(grader: Grader) -> List<Misled> {
  var found = List<Misled>()
  for test in Test.all {
    if grader.suite.current(test).number == 1 { continue }
    for student, folder in grader.folders {
      if misled_by(test, student, folder, grader.suite) is some(misled) { found.push(misled) }
    }
  }

  found
}

fn misled_by(test: Test, student: Student, folder: Folder, suite: Suite) -> Misled? {
  // A replacement can hold up one run and not the next, so reports needn't come in order of
  // attempt.
  reports = folder.attempts.filter_map(it => misleading_report(it, test, suite))
  report = try reports.min_by(it => it.at)
  upshot = upshot_for(folder, test, suite)
  Misled { student, test, told_at: report.at, told_passed: report.passed[Int(test)], upshot }
}

fn upshot_for(folder: Folder, test: Test, suite: Suite) -> Upshot {
  last = folder.attempts.last_where(attempt => not attempt.is_late())
    else panic("an attempt that was reported by midnight was on time")
  if not last.has_current(test, suite) { return :not_known_yet }
  if last.passed(test) { return :passes }
  once_worked = folder.attempts.any(it => was_misleading(it, test, suite) and it.passed(test))
  if once_worked { :broke_working_code } else { :kept_a_bug }
}
