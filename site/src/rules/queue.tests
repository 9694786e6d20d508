import ./deadline { midnight }
import ./testing/samples { correct, folder_of, rounds_down, run }

test "a replaced test is rerun where it could change a grade or have misled, and nowhere else" {
  var suite = Suite(rounds_down)
  var folder = folder_of([10, 20, 30, 40, midnight + 1].map(at => (at, correct)))
  run(edit folder, 0, suite, midnight)
  _ = folder.skip(1, midnight + 1)
  run(edit folder, 2, suite, midnight + 1)
  run(edit folder, 3, suite, midnight + 2)
  expect all_jobs([folder], suite).map(job => job.index) == [4]

  _ = suite.replace(:part_hour, 9)
  expect all_jobs([folder], suite).map(job => "{job.index} {job.kind.name} {job.seconds}")
    == ["0 audit 10", "3 regrade 10", "4 first_run 60"]
}

test "a first run takes the place of those skipped just before it, and a rerun takes none" {
  var suite = Suite(rounds_down)
  var folder = folder_of([10, 20, 30, 40, 50, 60].map(at => (at, correct)))
  for index in [0, 4, 3] { expect folder.skip(index, 60) }
  expect all_jobs([folder], suite).map(job => (job.submitted_at, job.in_line_since))
    == [(20, 10), (30, 30), (60, 40)]

  for index in [1, 2, 5] { run(edit folder, index, suite, 500) }
  _ = suite.replace(:part_hour, 9)
  expect all_jobs([folder], suite).map(job => "{job.kind.name} {job.in_line_since}")
    == ["audit 20", "audit 30", "regrade 60"]
}

fn job(student: Student, kind: Kind, at: Int) -> Job {
  Job {
    student,
    index: 0,
    kind,
    submitted_at: at,
    seconds: 60,
    is_superseded: false,
    in_line_since: at,
  }
}

test "someone who has just had a turn goes behind a later arrival, unless turns are off" {
  var turns = [Turn {}; class_size]
  turns[0] = Turn { at: 30, number: 1 }
  jobs = [job(0, :first_run, 10), job(1, :first_run, 30)]
  expect Policy {}.choose(jobs, turns, 30, 0) == 1
  expect Policy { is_fair: false }.choose(jobs, turns, 30, 0) == 0
}

test "regrades go first only up to their share, and held work goes before audits alone" {
  var turns = [Turn {}; class_size]
  turns[1] = Turn { at: 1, number: 1, has_hold: true }
  policy = Policy { rerun_share: 2 }
  jobs = [job(0, :audit, 1), job(1, :first_run, 2), job(2, :regrade, 3), job(3, :first_run, 4)]
  expect policy.choose(jobs, turns, 4, 1) == 2
  expect policy.choose(jobs, turns, 4, 2) == 3
  expect policy.choose(jobs[..3], turns, 4, 2) == 2
  expect policy.choose(jobs[..2], turns, 4, 2) == 1
}
