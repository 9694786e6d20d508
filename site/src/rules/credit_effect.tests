import ./assignment { everyone }
import ./suite { Suite }
import ./testing/class_of_seven { after_choosing, just_replaced }
import ./testing/samples { correct, has_no_cap }
import ./testing/scenes { pass_time }
import ./testing/steps { after_steps, storm }

test "the preview counts the grades that would move, and their points" {
  expect Effect.of(after_choosing(:nobody), :part_hour, :right_code_failed)
    == Effect { risen: 3, points_moved: 45 }
  expect Effect.of(after_choosing(:right_code_failed), :part_hour, :anyone_misled)
    == Effect { risen: 1, points_moved: 15 }
  expect Effect.of(after_choosing(:anyone_misled), :part_hour, :nobody)
    == Effect { fallen: 4, points_moved: 60 }
}

test "a grade that needs a rerun isn't counted as awaiting audit" {
  var grader = just_replaced()
  expect Effect.of(grader, :part_hour, :right_code_failed) == Effect {}
  pass_time(edit grader, 15)
  expect Effect.of(grader, :part_hour, :right_code_failed) == Effect { awaiting_audit: 2 }
}

test "a choice does just what its preview says" (seed: u32, coverage: Coverage) {
  set_time_limit(120s)
  var grader = after_steps(storm(seed) + [:flip(0), :wait(u8(seed % 60))])
  effect = Effect.of(grader, :part_hour, coverage)
  listed = grader.changes.size
  _ = grader.give_credit(:part_hour, coverage)
  gains = grader.changes[listed..].map(it => it.after - it.before)
  expect effect.risen == 0 or effect.fallen == 0
  expect effect == Effect {
    risen: gains.count(it => it > 0),
    fallen: gains.count(it => it < 0),
    points_moved: gains.sum().abs(),
    awaiting_audit: everyone.count(it => grader.grade(it).status == :awaiting_audit),
  }
}

test "the grades that could rise are those that the choice in force leaves out" {
  expect Coverage.all.map(it => could_rise(after_choosing(it))) == [4, 1, 0]
}

test "a grade that several tests could raise is counted once" {
  var grader = Grader(Suite(has_no_cap))
  grader.submit(0, has_no_cap)
  pass_time(edit grader, 14_400)
  expect could_rise(grader) == 0
  for test in [Test.daily_cap, :overnight] {
    expect grader.replace_test(test, correct.answer(test))
  }

  pass_time(edit grader, 60)
  expect could_rise(grader) == 1
  expect grader.give_credit(:daily_cap, :anyone_misled) and could_rise(grader) == 1
  expect grader.give_credit(:overnight, :anyone_misled) and could_rise(grader) == 0
}
