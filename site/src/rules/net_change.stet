// What the rows of Changed grades come to, when each student's are taken together.
import ./assignment { Student, class_size, everyone }
import ./grader { GradeChange }

spec fn net_change(student: Student, changes: [GradeChange]) -> Int {
  changes.sum(it => if it.student == student { it.after - it.before } else { 0 })
}

pub fn count_changed_grades(changes: [GradeChange]) -> Int {
  // A student counts just when their rows don't add up to zero.
  claim result == everyone.count(student => net_change(student, changes) != 0)

  var totals = [0; class_size]
  for at, change in changes {
    invariant every student: Student { totals[student] == net_change(student, changes[..at]) }

    totals[change.student] += change.after - change.before
  }

  everyone.count(student => totals[student] != 0)
}
