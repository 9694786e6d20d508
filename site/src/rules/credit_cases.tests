// The owner's cases for credit, on a class of seven.
import ./assignment { Student }
import ./credit { credited_tests, earliest_grounds }
import ./deadline { midnight, minute }
import ./grade { Status }
import ./grader { Cause, Grader }
import ./misled { find_misled }
import ./testing/class_of_seven { after_choosing, just_replaced, seven }
import ./testing/scenes { ann, bob, cy, di, eve, fay, gus, pass_time, ten_pm }

fn points(grader: Grader) -> List<Int?> { seven.map(it => grader.grade(it).points) }

fn those_who_are(status: Status, grader: Grader) -> List<Student> {
  seven.filter(it => grader.grade(it).status == status)
}

fn those_with_credit(grader: Grader) -> List<Student> {
  seven.filter(it => credited_tests(grader.folders[it], grader.credits) == [:part_hour])
}

fn rows(grader: Grader, from: Size = 0) -> List<(Student, Int, Int, Cause)> {
  grader.changes[from..].map(it => (it.student, it.before, it.after, it.cause))
}

test "with no credit, only Di ends with full marks" {
  grader = after_choosing(:nobody)
  expect points(grader) == [85, 85, 85, 100, 85, 85, 65]
  expect those_who_are(:final, grader) == seven and those_with_credit(grader) == []
}

test "case 1: credit where right code failed raises Ann, Eve and Gus" {
  (without, grader) = (after_choosing(:nobody), after_choosing(:right_code_failed))
  expect points(grader) == [100, 85, 85, 100, 100, 85, 80]
  expect seven.map(it => grader.grade(it).credit) == [15, 0, 0, 0, 15, 0, 15]
  expect rows(grader, from: without.changes.size)
    == [(ann, 85, 100, :choice), (eve, 85, 100, :choice), (gus, 65, 80, :choice)]
  expect those_who_are(:final, grader) == seven and those_with_credit(grader) == [ann, di, eve, gus]

  expect find_misled(grader) == find_misled(without)
  expect find_misled(grader).first_where(it => it.student == eve)?.told_passed == true
  grounds = earliest_grounds(grader.folders[eve], :part_hour, :right_code_failed)
  expect (grounds?.index, grounds?.report.at) == (1, ten_pm + 11 * minute)
}

test "case 2: credit for anyone misled adds Bob, and credit for nobody takes it all back" {
  var grader = after_choosing(:right_code_failed)
  listed = grader.changes.size
  expect grader.give_credit(:part_hour, :anyone_misled)
  expect rows(grader, from: listed) == [(bob, 85, 100, :choice)]

  expect grader.give_credit(:part_hour, :nobody)
  expect rows(grader, from: listed + 1) == [
    (ann, 100, 85, :choice),
    (bob, 100, 85, :choice),
    (eve, 100, 85, :choice),
    (gus, 80, 65, :choice),
  ]

  without = after_choosing(:nobody)
  expect seven.map(it => grader.grade(it)) == seven.map(it => without.grade(it))
}

test "case 3: a report on the stroke of midnight earns credit" {
  grader = after_choosing(:right_code_failed, fay_starts_at: midnight - 60)
  expect points(grader) == [100, 85, 85, 100, 100, 100, 80]
  expect those_with_credit(grader) == [ann, di, eve, fay, gus]
}

test "case 4: a grade falls in its regrade, awaits audit, and is raised by that" {
  var grader = just_replaced()
  expect grader.give_credit(:part_hour, :right_code_failed) and grader.changes == []
  pass_time(edit grader, 15)
  expect those_who_are(:awaiting_audit, grader) == [ann, eve]
  expect those_who_are(:final, grader) == [bob, cy, di]
  expect (grader.grade(ann).points, grader.grade(eve).points) == (85, 85)

  pass_time(edit grader, 5)
  chosen_later = after_choosing(:right_code_failed)
  expect seven.map(it => grader.grade(it)) == seven.map(it => chosen_later.grade(it))
  for student in [ann, eve] {
    expect rows(grader).filter(it => it.0 == student)
      == [(student, 100, 85, :regrade), (student, 85, 100, :audit)]
  }

  expect grader.changes.all(it => it.student != gus)
}

test "case 5: a regrade that earns credit moves nothing, and leaves no audit to wait for" {
  var grader = just_replaced()
  expect grader.give_credit(:part_hour, :anyone_misled)
  pass_time(edit grader, 10)
  expect those_who_are(:final, grader) == [ann, bob, cy, di, eve]
  pass_time(edit grader, 5 * minute)
  expect points(grader) == [100, 100, 85, 100, 100, 85, 80]
  expect rows(grader) == [(di, 85, 100, :regrade), (fay, 100, 85, :regrade)]
}

test "case 6: the choice outlasts another replacement, and credit stands until it's rerun" {
  var grader = after_choosing(:right_code_failed)
  pass_time(edit grader, 5 * minute)
  before = points(grader)
  expect grader.replace_test(:part_hour, 10) and points(grader) == before
  pass_time(edit grader, 15)
  expect those_who_are(:awaiting_audit, grader) == [ann, eve]
  expect (grader.grade(ann).points, grader.grade(eve).points) == (100, 100)

  pass_time(edit grader, 5)
  expect points(grader) == [85, 85, 100, 85, 85, 85, 65] and those_who_are(:final, grader) == seven
  expect those_with_credit(grader) == [cy] and grader.grade(cy).credit == 0
}

test "a test that was never replaced has no choice, and a choice isn't made twice" {
  var grader = after_choosing(:anyone_misled)
  before = copy grader
  expect not grader.give_credit(:overnight, :anyone_misled)
  expect not grader.give_credit(:part_hour, :anyone_misled)
  expect grader == before
}
