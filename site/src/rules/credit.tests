import ./assignment { Student }
import ./deadline { closing, minute }
import ./grade { Status }
import ./grade_change { Cause }
import ./grader { Grader }
import ./misled { find_misled }
import ./testing/class_of_seven { after_choosing, just_replaced, seven }
import ./testing/deserved { deserved_points }
import ./testing/logbook { Logbook }
import ./testing/samples { correct, folder_of, has_no_cap, rounds_down, run }
import ./testing/scenes { ann, bob, cy, di, eve, fay, gus, pass_time, ten_pm }
import ./testing/steps { after_steps, storm, two_storms, watch_to_the_end }

// Does for one attempt what an audit would.
fn audit(edit folder: Folder, index: Size, suite: Suite) {
  folder.record(index, :part_hour, suite.current(:part_hour))
}

test "a wrong report earns credit if it came by midnight, and the choice covers what it said" {
  (program, told_at, covered) = each(
    (correct, midnight, [false, true, true]),
    (rounds_down, midnight, [false, false, true]),
    (correct, midnight + 1, [false, false, false]),
    (rounds_down, midnight + 1, [false, false, false]),
  )

  var suite = Suite(rounds_down), folder = folder_of([(10, program)])
  run(edit folder, 0, suite, told_at)
  expect suite.replace(:part_hour, 9)
  expect not has_credit(folder, :part_hour, :anyone_misled)
  expect Coverage.all.map(it => is_in_doubt(folder, :part_hour, it, suite)) == covered

  audit(edit folder, 0, suite)
  expect Coverage.all.map(it => has_credit(folder, :part_hour, it)) == covered
  expect Coverage.all.map(it => earliest_grounds(folder, :part_hour, it) is not none) == covered
  expect Coverage.all.all(it => not is_in_doubt(folder, :part_hour, it, suite))
}

test "a correction can earn credit, and the earliest report is named whichever attempt it was on" {
  var suite = Suite(correct), folder = folder_of([(10, correct), (20, correct)])
  run(edit folder, 0, suite, 70)
  expect suite.replace(:part_hour, 6)
  run(edit folder, 1, suite, 80)
  run(edit folder, 0, suite, 90)
  expect suite.replace(:part_hour, 9)

  audit(edit folder, 0, suite)
  grounds = earliest_grounds(folder, :part_hour, :right_code_failed)
  expect (grounds?.index, grounds?.report.at) == (0, 90)
  expect not is_in_doubt(folder, :part_hour, :right_code_failed, suite)

  audit(edit folder, 1, suite)
  earlier = earliest_grounds(folder, :part_hour, :right_code_failed)
  expect (earlier?.index, earlier?.report.at) == (1, 80)
}

test "each test has its own choice, and credit from an obsolete result stands until it's rerun" {
  var suite = Suite(has_no_cap), folder = folder_of([(10, correct)]), credits = Credits {}
  run(edit folder, 0, suite, 70)
  for test in Test.all { _ = suite.replace(test, correct.answer(test)) }
  run(edit folder, 0, suite, midnight + 1)
  for test in [Test.whole_week, :daily_cap, :part_hour] {
    credits.coverages[Int(test)] = :right_code_failed
  }

  expect credited_tests(folder, credits) == [:daily_cap, :whole_week]
  expect suite.replace(:daily_cap, 31)
  expect credited_tests(folder, credits) == [:daily_cap, :whole_week]
  run(edit folder, 0, suite, midnight + 2)
  expect credited_tests(folder, credits) == [:whole_week]
}

fn points(grader: Grader) -> List<Int?> { seven.map(it => grader.grade(it).points) }

fn those_who_are(status: Status, grader: Grader) -> List<Student> {
  seven.filter(it => grader.grade(it).status == status)
}

fn those_with_credit(grader: Grader) -> List<Student> {
  seven.filter(it => credited_tests(grader.folders[it], grader.credits) == [:part_hour])
}

fn rows(grader: Grader, from: Size = 0) -> List<(Student, Int, Int, Cause)> {
  grader.changes[from..].map(it => (it.student, it.before, it.after, it.cause))
}

test "with no credit, only Di ends with full marks" {
  grader = after_choosing(:nobody)
  expect points(grader) == [85, 85, 85, 100, 85, 85, 65]
  expect those_who_are(:final, grader) == seven and those_with_credit(grader) == []
}

test "credit where right code failed raises Ann, Eve and Gus" {
  (without, grader) = (after_choosing(:nobody), after_choosing(:right_code_failed))
  expect points(grader) == [100, 85, 85, 100, 100, 85, 80]
  expect seven.map(it => grader.grade(it).credit) == [15, 0, 0, 0, 15, 0, 15]
  expect rows(grader, from: without.changes.size)
    == [(ann, 85, 100, :choice), (eve, 85, 100, :choice), (gus, 65, 80, :choice)]
  expect those_who_are(:final, grader) == seven and those_with_credit(grader) == [ann, di, eve, gus]

  expect find_misled(grader) == find_misled(without)
  expect find_misled(grader).first_where(it => it.student == eve)?.told_passed == true
  grounds = earliest_grounds(grader.folders[eve], :part_hour, :right_code_failed)
  expect (grounds?.index, grounds?.report.at) == (1, ten_pm + 11 * minute)
}

test "credit for anyone misled adds Bob, and credit for nobody takes it all back" {
  var grader = after_choosing(:right_code_failed)
  listed = grader.changes.size
  expect grader.give_credit(:part_hour, :anyone_misled)
  expect rows(grader, from: listed) == [(bob, 85, 100, :choice)]

  expect grader.give_credit(:part_hour, :nobody)
  expect rows(grader, from: listed + 1) == [
    (ann, 100, 85, :choice),
    (bob, 100, 85, :choice),
    (eve, 100, 85, :choice),
    (gus, 80, 65, :choice),
  ]

  without = after_choosing(:nobody)
  expect seven.map(it => grader.grade(it)) == seven.map(it => without.grade(it))
}

test "a report on the stroke of midnight earns credit" {
  grader = after_choosing(:right_code_failed, fay_starts_at: midnight - 60)
  expect points(grader) == [100, 85, 85, 100, 100, 100, 80]
  expect those_with_credit(grader) == [ann, di, eve, fay, gus]
}

test "a grade falls in its regrade, awaits audit, and is raised by that" {
  var grader = just_replaced()
  expect grader.give_credit(:part_hour, :right_code_failed) and grader.changes == []
  pass_time(edit grader, 15)
  expect those_who_are(:awaiting_audit, grader) == [ann, eve]
  expect those_who_are(:final, grader) == [bob, cy, di]
  expect (grader.grade(ann).points, grader.grade(eve).points) == (85, 85)

  pass_time(edit grader, 5)
  chosen_later = after_choosing(:right_code_failed)
  expect seven.map(it => grader.grade(it)) == seven.map(it => chosen_later.grade(it))
  for student in [ann, eve] {
    expect rows(grader).filter(it => it.0 == student)
      == [(student, 100, 85, :regrade), (student, 85, 100, :audit)]
  }

  expect grader.changes.all(it => it.student != gus)
}

test "a regrade that earns credit moves nothing, and leaves no audit to wait for" {
  var grader = just_replaced()
  expect grader.give_credit(:part_hour, :anyone_misled)
  pass_time(edit grader, 10)
  expect those_who_are(:final, grader) == [ann, bob, cy, di, eve]
  pass_time(edit grader, 5 * minute)
  expect points(grader) == [100, 100, 85, 100, 100, 85, 80]
  expect rows(grader) == [(di, 85, 100, :regrade), (fay, 100, 85, :regrade)]
}

test "the choice outlasts another replacement, and credit stands until it's rerun" {
  var grader = after_choosing(:right_code_failed)
  pass_time(edit grader, 5 * minute)
  before = points(grader)
  expect grader.replace_test(:part_hour, 10) and points(grader) == before
  pass_time(edit grader, 15)
  expect those_who_are(:awaiting_audit, grader) == [ann, eve]
  expect (grader.grade(ann).points, grader.grade(eve).points) == (100, 100)

  pass_time(edit grader, 5)
  expect points(grader) == [85, 85, 100, 85, 85, 85, 65] and those_who_are(:final, grader) == seven
  expect those_with_credit(grader) == [cy] and grader.grade(cy).credit == 0
}

test "a test that was never replaced has no choice, and a choice isn't made twice" {
  var grader = after_choosing(:anyone_misled)
  before = copy grader
  expect not grader.give_credit(:overnight, :anyone_misled)
  expect not grader.give_credit(:part_hour, :anyone_misled)
  expect grader == before
}

// Generated steps give the first three students varied nights, and the fourth is in any crowd.
const watched: List<Student> = [0, 1, 2, 3]

test "however tests and choices change, each grade and its credit are the logbook's" (seed: u32) {
  set_time_limit(120s)
  var logbook = Logbook()
  _ = watch_to_the_end(two_storms(seed), grader => {
    logbook.watch(grader)
    for student in watched {
      expect grader.grade(student) == logbook.grade(student, grader.suite, grader.now)
      expect credited_tests(grader.folders[student], grader.credits)
        == logbook.credited(student, grader.credits)
    }
  })
}

test "a final grade is the deserved one, even while audits are left" (seed: u32) {
  set_time_limit(120s)
  last = watch_to_the_end(two_storms(seed), grader => {
    if grader.now <= closing { return }
    for student in watched {
      (grade, folder) = (grader.grade(student), grader.folders[student])
      if grade.status != :final { continue }
      expect grade.points == deserved_points(folder, grader.suite, grader.credits)
      expect grade.points_before_credit() == deserved_points(folder, grader.suite)
    }
  })

  expect watched.all(it => last.grade(it).status is :final | :missing)
}

test "choices change no result, report or job, nor who was misled" (seed: u32) {
  set_time_limit(120s)
  chosen = after_steps(storm(seed))
  plain = after_steps(storm(seed).filter(it => it is not :give_credit(_, _)))
  expect chosen.folders == plain.folders and chosen.machines == plain.machines
  expect chosen.queue() == plain.queue() and find_misled(chosen) == find_misled(plain)
}
