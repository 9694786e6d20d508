import ./deadline { midnight }
import ./suite { Suite }
import ./testing/samples { correct, folder_of, rounds_down, run }

test "the last attempt on each side of midnight can't be skipped" {
  times = [10, midnight, midnight, midnight + 1, midnight + 2]
  var folder = folder_of(times.map(at => (at, correct)))
  var answers = List<Bool>()
  for index in 0..6 { answers.push(folder.skip(index, midnight + 2)) }
  expect answers == [true, true, false, true, false, false]
}

test "an attempt that has been graded isn't skipped" {
  var folder = folder_of([(10, correct), (20, correct)])
  run(edit folder, 0, Suite(correct), 70)
  expect not folder.skip(0, 70)
}

test "replacing a test makes just that test's result obsolete" {
  var suite = Suite(rounds_down), folder = folder_of([(10, correct)])
  run(edit folder, 0, suite, 70)
  expect not suite.replace(:part_hour, 6)
  expect folder.attempts[0].is_current(suite)

  expect suite.replace(:part_hour, 9)
  expect Test.all.filter(test => folder.attempts[0].has_obsolete(test, suite)) == [:part_hour]
  expect folder.attempts[0].seconds_needed(suite) == 10
}

test "a rerun changes the score, but not the record of what the student was told" {
  var suite = Suite(rounds_down), folder = folder_of([(10, correct)])
  run(edit folder, 0, suite, 70)
  told = folder.attempts[0].stage
  expect folder.attempts[0].score() == 85

  _ = suite.replace(:part_hour, 9)
  run(edit folder, 0, suite, 500)
  expect folder.attempts[0].score() == 100 and folder.attempts[0].stage == told
}
