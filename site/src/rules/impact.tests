import ./deadline { midnight }
import ./samples { correct, rounds_down }
import ./steps { pass_time }
import ./suite { Suite }

test "each obsolete result is counted once, by what would become of it" {
  var grader = Grader(Suite(rounds_down))
  for _ in 0..5 { grader.submit(0, correct) }
  pass_time(edit grader, midnight)
  for _ in 0..4 { grader.submit(1, correct) }
  pass_time(edit grader, 60)
  grader.submit(2, correct)
  pass_time(edit grader, 40)

  expect Impact.of(grader, :part_hour, 6) is none
  impact = Impact.of(grader, :part_hour, 9) else panic("that's a change")
  expect (impact.regraded, impact.audited, impact.on_a_machine, impact.left_alone) == (2, 4, 1, 3)
  expect impact.seconds() == 70 and impact.seconds_to_rerun_everything() == 600
  expect impact.regrades_end_at == midnight + 110
}
