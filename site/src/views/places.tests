import ../rules/deadline { minute }
import ../rules/plan { Plan }
import ../rules/queue { Policy }
import ../rules/testing/scenes { ann }
import ../rules/testing/scripts { crowded, play }

fn explanations(grader: Grader, student: Student) -> List<Text> {
  slots = Plan.of(grader).queued.filter(slot => slot.job.student == student)
  slots.map(slot => explain_place(slot, grader))
}

test "a hold is described until the second that it ends, or is lifted" {
  expect describe_hold(ann, play(crowded, minutes: 10)) == "Held until 10:15:00 pm."
  expect describe_hold(ann, play(crowded, minutes: 15)) == none
  expect describe_hold(ann, play(crowded + [(minute, :limit(false))], minutes: 1)) == none
}

test "a place that counts from its own submission needs no explaining" {
  expect explanations(play(crowded, minutes: 10), 118) == [""]
}

test "a place may count from a skipped attempt" {
  grader = play(
    [(0, :others(30)), (5, :submit(ann)), (9, :submit(ann))],
    minutes: 1,
    policy: Policy { skips_superseded: true },
  )

  expect explanations(grader, ann)
    == ["Place counts from 10:00:05 pm, when a skipped attempt was sent."]
}

test "a place counts from a turn only with fair turns on" {
  is_fair = each(true, false)
  grader = play(
    [(0, :others(6)), (5, :submit(ann)), (6, :others(11)), (7, :submit(ann)), (8, :submit(ann))],
    minutes: 1,
    policy: Policy { is_fair },
  )

  by_turns: List<Text> = [
    "Place counts from 10:01:00 pm, their last turn.",
    "Place counts from 10:03:00 pm, a turn that's still to come.",
  ]

  expect explanations(grader, ann) == if is_fair { by_turns } else { ["", ""] }
}

test "an attempt that will start on a spare machine has its place among held work" {
  script = crowded + [(40, :submit(ann))]
  place = "Place among held work counts from 10:21:00 pm, a turn that's still to come."
  expect explanations(play(script, minutes: 10), ann)[1]
    == "Held until 10:15:00 pm. {place.replace("10:21", "10:20")}"
  expect explanations(play(script, minutes: 16), ann)[1]
    == "Will be held by a turn at 10:21:00 pm. {place}"
  expect explanations(play(script, minutes: 21), ann)
    == ["Held until 10:36:00 pm. Place among held work counts from 10:21:00 pm, their last turn."]
}

test "an attempt that will wait out another hold has its place from the end of that one" {
  grader = play(crowded + [(40, :submit(ann)), (16 * minute, :others(60))], minutes: 16)
  expect explanations(grader, ann)[1] == "Place counts from 10:36:00 pm, when a later hold ends."
}

test "a held student's rerun isn't said to be waiting for the hold" {
  grader = play(crowded[..3] + [(minute, :replace_a_test)], minutes: 1)
  expect explanations(grader, ann) == ["Held until 10:15:00 pm. That doesn't delay a rerun."]
}
