import ./deadline { closing, midnight }
import ./queue { RerunShare }
import ./samples { correct, has_no_cap, rounds_down }

pub fn pass_time(edit grader: Grader, seconds: Int) {
  for _ in 0..seconds { _ = grader.tick() }
}

fn reported_at(grader: Grader, student: Student, index: Size) -> Int? {
  :reported(report) = grader.folders[student].attempts[index].stage else return none
  report.at
}

test "with fair turns, one student's flood doesn't hold up another" {
  (is_fair, expected) = each((true, 120), (false, 360))
  var grader = Grader(Suite(correct))
  grader.set_policy(Policy { is_fair })
  for _ in 0..30 { grader.submit(0, correct) }
  pass_time(edit grader, 1)
  grader.submit(1, correct)
  pass_time(edit grader, 600)
  expect reported_at(grader, 1, 0) == expected
}

test "skipping leaves what's running, and the last attempt on each side of midnight" {
  var grader = Grader(Suite(correct))
  pass_time(edit grader, midnight)
  for _ in 0..9 { grader.submit(0, correct) }
  grader.set_policy(Policy { skips_superseded: true })
  pass_time(edit grader, 1)
  for _ in 0..2 { grader.submit(0, correct) }
  attempts = grader.folders[0].attempts
  expect List.filled_by(11, i => i).filter(i => attempts[i].stage is :skipped) == [6, 7, 9]
}

test "a test that's replaced while it's running is run again before the student is told" {
  var grader = Grader(Suite(rounds_down))
  grader.submit(0, correct)
  pass_time(edit grader, 30)
  expect grader.machines[0]?.test == :part_hour
  expect grader.replace_test(:part_hour, 9)
  pass_time(edit grader, 100)
  expect reported_at(grader, 0, 0) == 70
  expect grader.grade(0).points == 100 and grader.changes.is_empty()
}

test "a rerun takes only as long as the replaced test, and each change of grade is noted" {
  var grader = Grader(Suite(rounds_down))
  for student, program in [correct, rounds_down, Program { answers: [1; 8] }] {
    grader.submit(student, program)
  }

  pass_time(edit grader, 100)
  _ = grader.replace_test(:part_hour, 9)
  pass_time(edit grader, 10)
  expect grader.is_idle()
  expect grader.changes.map(it => (it.student, it.before, it.after)) == [(0, 85, 100), (1, 100, 85)]
}

type Few = Int where 0 <= it < 3

pub type Step =
  | submit(student: Few, program: Few, extra: Few)
  | wait(u8)
  | skip(student: Few, from_end: Few)
  | replace(Test, program: Few)
  | set_policy(is_fair: Bool, skips: Bool, share: RerunShare, limited: Few)

// A grader that has taken these steps, from a few minutes before midnight on.
pub fn after_steps(steps: [Step]) -> Grader {
  programs = [correct, rounds_down, has_no_cap]
  var grader = Grader(Suite(rounds_down))
  pass_time(edit grader, midnight - 255)
  for step in steps {
    match step {
      :submit(student, program, extra) => for _ in 0..=extra * 4 {
        grader.submit(student, programs[program])
      }
      :wait(seconds) => pass_time(edit grader, seconds)
      :skip(student, from_end) =>
        _ = grader.skip(student, max(0, grader.folders[student].attempts.size - 1 - from_end))
      :replace(test, program) => _ = grader.replace_test(test, programs[program].answer(test))
      :set_policy(is_fair, skips_superseded, rerun_share, limited) => {
        var policy = Policy { is_fair, skips_superseded, rerun_share }
        policy.is_limited[limited] = true
        grader.set_policy(policy)
      }
    }

    expect grader.queue().is_empty() or grader.machines.all(it => it is not none)
  }

  grader
}

// The grade that the spec asks for, from nothing but what was submitted, and when.
pub fn deserved_points(folder: Folder, suite: Suite) -> Int? {
  var on_time: Int? = none, late: Int? = none
  for attempt in folder.attempts {
    passes = Test.all.filter(test => attempt.program.answer(test) == suite.current(test).expected)
    points = passes.sum(test => Int(test.points))
    if attempt.submitted_at <= 14_400 { on_time = points } else { late = max(0, points - 20) }
  }

  [on_time, late].filter_map(it => it).max()
}

test "whatever is done to the queue, everyone ends with the grade they deserve" (
  steps: List<Step>,
) {
  set_time_limit(120s)
  var grader = after_steps(steps)
  while grader.now <= closing or not grader.is_idle() { _ = grader.tick() }
  for student in 0..3 {
    points = deserved_points(grader.folders[student], grader.suite)
    expect grader.grade(student).points == points
    expect grader.grade(student).status == if points is none { :missing } else { :final }
  }
}
