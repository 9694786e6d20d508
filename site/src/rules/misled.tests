import ./testing/logbook { Logbook }
import ./testing/samples { correct, rounds_down }
import ./testing/scenes { pass_time }
import ./testing/steps { Step, storm, watch_to_the_end }

test "the misled are those who heard a wrong verdict by midnight, on any attempt" {
  var grader = Grader(Suite(rounds_down))
  for student, program in [correct, rounds_down, correct] { grader.submit(student, program) }
  pass_time(edit grader, midnight - 60)
  grader.submit(3, correct)
  pass_time(edit grader, 1)

  // These two are on time, but their results come a second too late to mislead anyone.
  grader.submit(2, rounds_down)
  grader.submit(4, correct)
  pass_time(edit grader, 100)
  expect find_misled(grader).is_empty()

  _ = grader.replace_test(:part_hour, 9)
  pass_time(edit grader, 10)
  expect find_misled(grader).map(it => (it.student, it.told_at, it.told_passed, it.upshot)) == [
    (0, 60, false, :passes),
    (1, 60, true, :kept_a_bug),
    (2, 60, false, :broke_working_code),
    (3, midnight, false, :passes),
  ]

  // If the first version was right after all, nobody was misled.
  _ = grader.replace_test(:part_hour, 6)
  pass_time(edit grader, 10)
  expect find_misled(grader).is_empty()
}

test "a regrade under a mistaken replacement misleads too" {
  var grader = Grader(Suite(correct))
  grader.submit(0, correct)
  for expected in [6, 9] {
    pass_time(edit grader, 100)
    _ = grader.replace_test(:part_hour, expected)
  }

  pass_time(edit grader, 10)
  expect find_misled(grader).map(it => (it.told_at, it.told_passed)) == [(110, false)]
}

test "the first wrong report is the one that came first, even if it was of a newer attempt" {
  var grader = Grader(Suite(correct))
  grader.submit(0, correct)
  pass_time(edit grader, 5)
  grader.submit(0, rounds_down)

  // The older attempt has begun part_hour, so it has to run that again, and is reported at 70 s.
  pass_time(edit grader, 22)
  for expected in [6, 9] {
    expect grader.replace_test(:part_hour, expected)
    pass_time(edit grader, 100)
  }

  expect find_misled(grader).map(it => (it.told_at, it.told_passed)) == [(65, true)]
}

test "a report from the same second keeps a verdict back until it's rerun, and a later one doesn't" {
  seconds_later = each(0, 1)
  var grader = Grader(Suite(rounds_down))
  grader.submit(0, rounds_down)
  pass_time(edit grader, seconds_later)
  grader.submit(0, correct)
  grader.submit(0, correct)
  pass_time(edit grader, 100)

  // With these on four machines, there's room to regrade the last attempt and audit the first.
  for other in 1..=4 { grader.submit(other, correct) }
  expect grader.replace_test(:part_hour, 9)
  pass_time(edit grader, 10)
  so_far: Bool? = if seconds_later == 0 { none } else { true }
  expect find_misled(grader).map(it => (it.told_at, it.told_passed)) == [(60, so_far)]
  pass_time(edit grader, 10)
  expect find_misled(grader).map(it => (it.told_at, it.told_passed)) == [(60, true)]
}

test "however tests are replaced, the list is what the reruns have shown, and ends up whole" (
  seed: u32,
  steps: List<Step>,
) {
  set_time_limit(480s)
  var logbook = Logbook(), looks = 0
  last = watch_to_the_end(storm(seed) + steps, grader => {
    logbook.watch(grader)

    // Working out both lists takes longer as attempts pile up, so a big class is compared less
    // often.
    looks += 1
    attempts = grader.folders.sum(folder => folder.attempts.size)
    if attempts <= 300 or looks % (attempts / 10) == 0 {
      rows = find_misled(grader)
      expect rows == logbook.misled(grader.suite)

      // A verdict is already the one that all the reruns would leave.
      truth = logbook.misled(grader.suite, sees_all: true)
      for row in rows {
        if row.told_passed is none { continue }
        first = truth.first_where(it => it.student == row.student and it.test == row.test)
        expect (first?.told_at, first?.told_passed) == (row.told_at, row.told_passed)
      }
    }
  })

  expect find_misled(last) == logbook.misled(last.suite, sees_all: true)
}
