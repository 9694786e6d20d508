import ./deadline { closing, midnight }
import ./testing/deserved { deserved_points }
import ./testing/logbook { Logbook }
import ./testing/samples { correct, has_no_cap, rounds_down }
import ./testing/scenes {
  ann, bob, grader_with, pass_time, report_times, run_until_idle, submit_at,
}
import ./testing/steps {
  Step, after_steps, replacements_and_choices, storm, take_steps, watch_to_the_end,
}

test "with fair turns, one student's flood doesn't hold up another" {
  (is_fair, expected) = each((true, 120), (false, 360))
  var grader = grader_with(Policy { is_fair })
  for _ in 0..30 { grader.submit(ann, correct) }
  submit_at(edit grader, 1, bob)
  expect report_times(grader, bob) == [expected]
}

test "skipping leaves what's running, and the last attempt on each side of midnight" {
  var grader = Grader(Suite(correct))
  pass_time(edit grader, midnight)
  for _ in 0..9 { grader.submit(0, correct) }
  grader.set_policy(Policy { skips_superseded: true })
  pass_time(edit grader, 1)
  for _ in 0..2 { grader.submit(0, correct) }
  attempts = grader.folders[0].attempts
  expect List.filled_by(11, i => i).filter(i => attempts[i].stage is :skipped(_)) == [6, 7, 9]
}

test "a test that's replaced while it's running is run again before the student is told" {
  var grader = Grader(Suite(rounds_down))
  grader.submit(0, correct)
  pass_time(edit grader, 30)
  expect grader.machines[0]?.test == :part_hour
  expect grader.replace_test(:part_hour, 9)
  pass_time(edit grader, 100)
  expect report_times(grader, 0) == [70]
  expect grader.grade(0).points == 100 and grader.changes.is_empty()
}

test "a rerun takes only as long as the replaced test, and each change of grade is noted" {
  var grader = Grader(Suite(rounds_down))
  for student, program in [correct, rounds_down, Program { answers: [1; 8] }] {
    grader.submit(student, program)
  }

  pass_time(edit grader, 100)
  _ = grader.replace_test(:part_hour, 9)
  pass_time(edit grader, 10)
  expect grader.is_idle()
  expect grader.changes.map(it => (it.student, it.before, it.after)) == [(0, 85, 100), (1, 100, 85)]
}

test "a replacement that's taken back before any rerun has ended changes no grade" {
  var grader = Grader(Suite(correct))
  grader.submit(0, correct)
  pass_time(edit grader, 100)
  expect grader.replace_test(:part_hour, 6)
  pass_time(edit grader, each(0, 9))
  expect grader.replace_test(:part_hour, 9)
  pass_time(edit grader, 20)
  expect grader.changes == []
  expect grader.grade(0) == Grade { points: 100, status: :provisional }
}

test "work is taken up to 12:30:00 am, and a later submission can't reopen a final grade" {
  var grader = Grader(Suite(correct))
  grader.submit(0, has_no_cap)
  pass_time(edit grader, closing)
  grader.submit(1, correct)
  pass_time(edit grader, 1)
  expect grader.grade(0) == Grade { points: 60, status: :final }

  expect grader.submit(0, correct) fails Closed {}
  pass_time(edit grader, 60)
  expect grader.grade(0) == Grade { points: 60, status: :final }
  expect grader.grade(1) == Grade { points: 80, status: :final }
}

test "whatever is done to the queue, everyone ends with the grade they deserve" (
  steps: List<Step>,
) {
  set_time_limit(120s)
  var grader = after_steps(steps)
  while grader.now <= closing { _ = grader.tick() }
  run_until_idle(edit grader)
  for student in 0..class_size {
    points = deserved_points(grader.folders[student], grader.suite, grader.credits)
    expect grader.grade(student).points == points
    expect grader.grade(student).status == if points is none { :missing } else { :final }
  }
}

test "however tests are replaced, each move of a grade by a rerun or a choice has one row" (
  seed: u32,
  steps: List<Step>,
) {
  set_time_limit(120s)
  var logbook = Logbook()
  _ = watch_to_the_end(storm(seed) + steps, grader => {
    logbook.watch(grader)
    expect grader.changes == logbook.changes
  })
}

test "once nobody submits, a student's rows lead from the grade they had to the one they deserve" (
  seed: u32,
  later_seed: u32,
) {
  set_time_limit(120s)
  var grader = watch_to_the_end(storm(seed), _ => {})
  var points = grader.folders.map(folder => deserved_points(folder, grader.suite, grader.credits))
  listed = grader.changes.size
  take_steps(edit grader, replacements_and_choices(later_seed), _ => {})
  run_until_idle(edit grader)
  for change in grader.changes[listed..] {
    expect points[change.student] == change.before
    expect 0 < (change.after - change.before).abs() <= change.test.points
    points[change.student] = change.after
  }

  expect points
    == grader.folders.map(folder => deserved_points(folder, grader.suite, grader.credits))
}
