// What's rerun when tests are replaced, and on how many machines.
import ./grader { Grader }
import ./queue { Policy }
import ./suite { Suite }
import ./testing/logbook { Line, Logbook, is_out_of_turn }
import ./testing/referee { Referee }
import ./testing/samples { correct, rounds_down }
import ./testing/scenes { pass_time }
import ./testing/steps { Step, siege, storm, watch_to_the_end }

test "however tests are replaced, the machines do the work that's needed, and no more" (
  seed: u32,
  steps: List<Step>,
) {
  set_time_limit(120s)
  var logbook = Logbook()
  _ = watch_to_the_end(storm(seed) + steps, grader => {
    logbook.watch(grader)
    if grader.machines.any(it => it is none) { expect logbook.line(grader) == Line {} }
  })

  expect logbook.starts.first_where(start => start.needed != start.kind) == none
}

test "however tests are replaced, regrades get their share, and keep to it while new work waits" (
  seed: u32,
  steps: List<Step>,
) {
  set_time_limit(120s)
  var logbook = Logbook()
  _ = watch_to_the_end(storm(seed) + steps, grader => logbook.watch(grader))
  expect logbook.starts.first_where(is_out_of_turn) == none
}

test "however limits come and go, each job starts in its turn" (seed: u32) {
  set_time_limit(120s)
  var logbook = Logbook(), referee = Referee()
  _ = watch_to_the_end(siege(seed), grader => {
    logbook.watch(grader)
    referee.watch(grader)
  })

  expect logbook.starts.first_where(is_out_of_turn) == none
  expect referee.fouls == []
}

fn regrading(grader: Grader) -> Int { grader.machines.count(it => it?.job.kind == :regrade) }

test "regrades borrow idle machines, and give them back as they finish" {
  rerun_share = each(0..6)
  var grader = Grader(Suite(rounds_down))
  grader.set_policy(Policy { rerun_share })
  for student in 0..30 { grader.submit(student, correct) }
  pass_time(edit grader, 300)
  expect grader.replace_test(:part_hour, 9)
  for student in 30..40 { grader.submit(student, correct) }
  pass_time(edit grader, 9)
  expect regrading(grader) == 6
  pass_time(edit grader, 1)
  expect regrading(grader) == rerun_share
}
