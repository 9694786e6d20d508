import ./assignment { Student }
import ./deadline { closing }
import ./misled { find_misled }
import ./testing/deserved { deserved_points }
import ./testing/logbook { Logbook }
import ./testing/samples { correct, folder_of, has_no_cap, rounds_down, run }
import ./testing/steps { after_steps, storm, two_storms, watch_to_the_end }

// Does for one attempt what an audit would.
fn audit(edit folder: Folder, index: Size, suite: Suite) {
  folder.record(index, :part_hour, suite.current(:part_hour))
}

test "a wrong report earns credit if it came by midnight, and the choice covers what it said" {
  (program, told_at, covered) = each(
    (correct, midnight, [false, true, true]),
    (rounds_down, midnight, [false, false, true]),
    (correct, midnight + 1, [false, false, false]),
    (rounds_down, midnight + 1, [false, false, false]),
  )

  var suite = Suite(rounds_down), folder = folder_of([(10, program)])
  run(edit folder, 0, suite, told_at)
  expect suite.replace(:part_hour, 9)
  expect not has_credit(folder, :part_hour, :anyone_misled)
  expect Coverage.all.map(it => is_in_doubt(folder, :part_hour, it, suite)) == covered

  audit(edit folder, 0, suite)
  expect Coverage.all.map(it => has_credit(folder, :part_hour, it)) == covered
  expect Coverage.all.map(it => earliest_grounds(folder, :part_hour, it) is not none) == covered
  expect Coverage.all.all(it => not is_in_doubt(folder, :part_hour, it, suite))
}

test "a correction can earn credit, and the earliest report is named whichever attempt it was on" {
  var suite = Suite(correct), folder = folder_of([(10, correct), (20, correct)])
  run(edit folder, 0, suite, 70)
  expect suite.replace(:part_hour, 6)
  run(edit folder, 1, suite, 80)
  run(edit folder, 0, suite, 90)
  expect suite.replace(:part_hour, 9)

  audit(edit folder, 0, suite)
  grounds = earliest_grounds(folder, :part_hour, :right_code_failed)
  expect (grounds?.index, grounds?.report.at) == (0, 90)
  expect not is_in_doubt(folder, :part_hour, :right_code_failed, suite)

  audit(edit folder, 1, suite)
  earlier = earliest_grounds(folder, :part_hour, :right_code_failed)
  expect (earlier?.index, earlier?.report.at) == (1, 80)
}

test "each test has its own choice, and credit from an obsolete result stands until it's rerun" {
  var suite = Suite(has_no_cap), folder = folder_of([(10, correct)]), credits = Credits {}
  run(edit folder, 0, suite, 70)
  for test in Test.all { _ = suite.replace(test, correct.answer(test)) }
  run(edit folder, 0, suite, midnight + 1)
  for test in [Test.whole_week, :daily_cap, :part_hour] {
    credits.coverages[Int(test)] = :right_code_failed
  }

  expect credited_tests(folder, credits) == [:daily_cap, :whole_week]
  expect suite.replace(:daily_cap, 31)
  expect credited_tests(folder, credits) == [:daily_cap, :whole_week]
  run(edit folder, 0, suite, midnight + 2)
  expect credited_tests(folder, credits) == [:whole_week]
}

// Generated steps give the first three students varied nights, and the fourth is in any crowd.
const watched: List<Student> = [0, 1, 2, 3]

test "however tests and choices change, each grade and its credit are the logbook's" (seed: u32) {
  set_time_limit(120s)
  var logbook = Logbook()
  _ = watch_to_the_end(two_storms(seed), grader => {
    logbook.watch(grader)
    for student in watched {
      expect grader.grade(student) == logbook.grade(student, grader.suite, grader.now)
      expect credited_tests(grader.folders[student], grader.credits)
        == logbook.credited(student, grader.credits)
    }
  })
}

test "a final grade is the deserved one, even while audits are left" (seed: u32) {
  set_time_limit(120s)
  last = watch_to_the_end(two_storms(seed), grader => {
    if grader.now <= closing { return }
    for student in watched {
      (grade, folder) = (grader.grade(student), grader.folders[student])
      if grade.status != :final { continue }
      expect grade.points == deserved_points(folder, grader.suite, grader.credits)
      expect grade.points_before_credit() == deserved_points(folder, grader.suite)
    }
  })

  expect watched.all(it => last.grade(it).status is :final | :missing)
}

test "choices change no result, report or job, nor who was misled" (seed: u32) {
  set_time_limit(120s)
  chosen = after_steps(storm(seed))
  plain = after_steps(storm(seed).filter(it => it is not :give_credit(_, _)))
  expect chosen.folders == plain.folders and chosen.machines == plain.machines
  expect chosen.queue() == plain.queue() and find_misled(chosen) == find_misled(plain)
}
