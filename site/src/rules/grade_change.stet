// The record of each time that a grade moved, and what it comes to when a student's rows are taken
// together.
import ./assignment { Student, Test, class_size, everyone }

// What moved a grade.
pub type Cause = regrade | audit | choice

// A row of Changed grades.
pub data GradeChange {
  student: Student,
  test: Test,
  cause: Cause,
  at: Int,
  before: Int,
  after: Int,
}

pub fn count_changed_grades(changes: [GradeChange]) -> Int {
  // A student counts just when their rows don't add up to zero.
  claim result == everyone.count(student => net_change(student, changes) != 0)

  var totals = [0; class_size]
  for at, change in changes {
    invariant every student: Student { totals[student] == net_change(student, changes[..at]) }

    totals[change.student] += change.after - change.before
  }

  everyone.count(student => totals[student] != 0)
}

spec fn net_change(student: Student, changes: [GradeChange]) -> Int {
  changes.sum(it => if it.student == student { it.after - it.before } else { 0 })
}
