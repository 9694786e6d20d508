// A limit slows a student down without shutting them out.
import ./deadline { midnight, minute }
import ./queue { Policy }
import ./testing/scenes { ann, minutes_after, report_times, ten_pm }
import ./testing/scripts { Script, crowded, play }

test "after 15 minutes, a held attempt stands in line from the end of the hold" {
  start = each(ten_pm, midnight - 5 * minute, midnight + 5 * minute)
  grader = play(crowded, policy: Policy { is_fair: each(true, false) }, start: start)
  expect report_times(grader, ann) == minutes_after(start, [1, 22])

  // She comes after the six, and with the first five of the sixty.
  for student in 119..131 {
    expected = if student < 125 { 21 } else if student < 130 { 22 } else { 23 }
    expect report_times(grader, student) == minutes_after(start, [expected])
  }
}

test "each turn starts a new hold, but a held attempt takes a spare machine" {
  grader = play(crowded + [(40, :submit(ann))], policy: Policy { is_fair: each(true, false) })
  expect report_times(grader, ann) == minutes_after(ten_pm, [1, 22, 32])
  expect grader.turns.last[ann].hold_end() == ten_pm + 46 * minute
}

test "an attempt that takes a skipped one's place is held just as long" {
  grader = play(crowded + [(40, :submit(ann))], policy: Policy { skips_superseded: true })
  expect report_times(grader, ann) == minutes_after(ten_pm, [1, none, 22])
}

test "lifting a limit gives back the usual place, during the hold or after it" {
  grader = play(crowded + [(each(5, 16) * minute, :limit(false))])
  expect report_times(grader, ann) == minutes_after(ten_pm, [1, 21])
  for student in 119..125 {
    expect report_times(grader, student)
      == minutes_after(ten_pm, [if student < 124 { 21 } else { 22 }])
  }
}

test "a limit that's lifted and put back holds from the same turn" {
  grader = play(crowded + [(5 * minute, :limit(false)), (15 * minute - 1, :limit(true))])
  expect report_times(grader, ann) == minutes_after(ten_pm, [1, 22])
}

test "a limited student who has had no turn isn't held" {
  var script = crowded
  script[0] = (0, :others(1))
  start = each(0, ten_pm)
  expect report_times(play(script, start: start), ann) == minutes_after(start, [21])
}

test "a hold is over at exactly 15 minutes" {
  // The machines come free at 10:15:00, and those who came a second before leave one for Ann. If
  // she were still held, it would go to the second attempt of one of them.
  script: Script = [(0, :submit(ann)), (0, :others(89)), (10, :limit(true)), (30, :submit(ann))]
  grader = play(script + [(15 * minute - 1, :others(5)), (15 * minute - 1, :submit(89))])
  expect report_times(grader, ann) == minutes_after(ten_pm, [1, 16])
  expect report_times(grader, 89) == minutes_after(ten_pm, [16, 17])
}

test "an attempt that comes after the hold has ended stands in its usual place" {
  var script = crowded
  script[3] = (15 * minute + 2, :submit(ann))
  expect report_times(play(script), ann) == minutes_after(ten_pm, [1, 32])
}

test "a held student's rerun isn't held, and isn't a turn" {
  script: Script = [(0, :submit(ann)), (0, :others(119)), (10, :limit(true))]
  grader = play(script + [(minute, :replace_a_test)], minutes: 5)
  expect grader.grade(ann).points == 85 and grader.queue().size > 60
  expect grader.turns.last[ann].hold_end() == ten_pm + 15 * minute
}

test "a limit that comes too late to hold a student doesn't let anyone pass them twice" {
  // Student 6 has a turn at 10:01, while Ann waits, and there's room for one of them at 10:20.
  grader = play([
    (0, :submit(ann)),
    (0, :others(124)),
    (30, :submit(ann)),
    (40, :submit(6)),
    (15 * minute, :limit(true)),
  ])

  expect report_times(grader, ann) == minutes_after(ten_pm, [1, 21])
  expect report_times(grader, 6) == minutes_after(ten_pm, [2, 22])
}
