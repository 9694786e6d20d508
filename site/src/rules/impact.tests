import ./deadline { midnight }
import ./suite { Suite }
import ./testing/samples { correct, rounds_down }
import ./testing/scenes { pass_time, run_until_idle }
import ./testing/steps { after_steps, storm }

test "each obsolete result is counted once, by what would become of it" {
  var grader = Grader(Suite(rounds_down))
  for _ in 0..5 { grader.submit(0, correct) }
  pass_time(edit grader, midnight)
  for _ in 0..4 { grader.submit(1, correct) }
  pass_time(edit grader, 60)
  grader.submit(2, correct)
  pass_time(edit grader, 40)

  expect Impact.of(grader, :part_hour, 6) is none
  impact = Impact.of(grader, :part_hour, 9) else panic("that's a change")
  expect (impact.regraded, impact.audited, impact.on_a_machine, impact.left_alone) == (2, 4, 1, 3)
  expect impact.seconds() == 70 and impact.seconds_to_rerun_everything() == 600
  expect impact.regrades_end_at == midnight + 110
}

test "an attempt that's superseded in the middle of its regrade isn't said to be left alone" {
  var grader = Grader(Suite(rounds_down))
  pass_time(edit grader, midnight + 1)
  grader.submit(0, correct)
  pass_time(edit grader, 60)
  expect grader.replace_test(:daily_cap, 30)
  grader.submit(0, correct)

  impact = Impact.of(grader, :part_hour, 9) else panic("that's a change")
  expect (impact.on_a_machine, impact.left_alone, impact.seconds()) == (1, 0, 10)
}

fn count_obsolete(grader: Grader, test: Test) -> Int {
  grader.folders.sum(folder => folder.attempts.count(it => {
    it.outcome(test) is some(outcome) and outcome.version != grader.suite.current(test)
  }))
}

test "just as many results are left alone as the preview says" (seed: u32) {
  set_time_limit(120s)
  var grader = after_steps(storm(seed))
  impact = Impact.of(grader, :part_hour, 1) else panic("no version has expected that")
  expect grader.replace_test(:part_hour, 1)
  expect count_obsolete(grader, :part_hour) == impact.obsolete()
  run_until_idle(edit grader)
  expect count_obsolete(grader, :part_hour) == impact.left_alone
}
