// A limit slows a student down without shutting them out.
import ./assignment { Student }
import ./deadline { hour, midnight, minute }
import ./grader { Grader }
import ./queue { Policy }
import ./suite { Suite }
import ./testing/samples { correct }
import ./testing/scenes { pass_time, set_limit }

// Her number is above the others', so she wins no tie by it.
pub const ann: Student = 299

// `others` submit once each, and haven't before.
pub type Event = submit(Student) | others(Int) | limit(Bool) | replace_a_test

// Each event has its time, in seconds from the start.
pub type Script = List<(Int, Event)>

// The owner's cases start from this.
pub const crowded: Script = [
  (0, :submit(ann)),
  (0, :others(119)),
  (10, :limit(true)),
  (30, :submit(ann)),
  (15 * minute - 1, :others(6)),
  (15 * minute + 1, :others(60)),
]

const ten = 2 * hour

// The grader, some minutes into a script.
pub fn play(
  script: Script,
  minutes: Int = 60,
  policy: Policy = Policy {},
  start: Int = ten,
) -> Grader {
  var grader = Grader(Suite(correct))
  grader.set_policy(policy)
  for (at, event) in script.sorted_by(it => it.0) {
    if at > minutes * minute { break }
    pass_time(edit grader, start + at - grader.now)
    match event {
      :submit(student) => grader.submit(student, correct)
      :others(count) => for _ in 0..count {
        other = grader.folders.find_where(it => it.attempts.is_empty()) else panic("too many")
        grader.submit(other, correct)
      }
      :limit(is_limited) => set_limit(edit grader, ann, is_limited)
      :replace_a_test => expect grader.replace_test(:part_hour, 6)
    }
  }

  pass_time(edit grader, start + minutes * minute - grader.now)
  grader
}

// How many minutes from the start each result came, or none for an attempt that has had none.
fn results(grader: Grader, student: Student, start: Int = ten) -> List<Int?> {
  grader.folders[student].attempts.map(attempt => {
    report = try attempt.reports().first()
    expect report.at % minute == 0
    some((report.at - start) / minute)
  })
}

test "after 15 minutes, a held attempt stands in line from the end of the hold" {
  start = each(ten, midnight - 5 * minute, midnight + 5 * minute)
  grader = play(crowded, policy: Policy { is_fair: each(true, false) }, start: start)
  expect results(grader, ann, start: start) == [1, 22]

  // She comes after the six, and with the first five of the sixty.
  for student in 119..131 {
    expected = if student < 125 { 21 } else if student < 130 { 22 } else { 23 }
    expect results(grader, student, start: start) == [expected]
  }
}

test "each turn starts a new hold, but a held attempt takes a spare machine" {
  grader = play(crowded + [(40, :submit(ann))], policy: Policy { is_fair: each(true, false) })
  expect results(grader, ann) == [1, 22, 32]
  expect grader.turns[ann].hold_end() == ten + 46 * minute
}

test "an attempt that takes a skipped one's place is held just as long" {
  grader = play(crowded + [(40, :submit(ann))], policy: Policy { skips_superseded: true })
  expect results(grader, ann) == [1, none, 22]
}

test "lifting a limit gives back the usual place, during the hold or after it" {
  grader = play(crowded + [(each(5, 16) * minute, :limit(false))])
  expect results(grader, ann) == [1, 21]
  for student in 119..125 {
    expect results(grader, student) == [if student < 124 { 21 } else { 22 }]
  }
}

test "a limit that's lifted and put back holds from the same turn" {
  grader = play(crowded + [(5 * minute, :limit(false)), (15 * minute - 1, :limit(true))])
  expect results(grader, ann) == [1, 22]
}

test "a limited student who has had no turn isn't held" {
  var script = crowded
  script[0] = (0, :others(1))
  start = each(0, ten)
  expect results(play(script, start: start), ann, start: start) == [21]
}

test "a hold is over at exactly 15 minutes" {
  // The machines come free at 10:15:00, and those who came a second before leave one for Ann. If
  // she were still held, it would go to the second attempt of one of them.
  script: Script = [(0, :submit(ann)), (0, :others(89)), (10, :limit(true)), (30, :submit(ann))]
  grader = play(script + [(15 * minute - 1, :others(5)), (15 * minute - 1, :submit(89))])
  expect results(grader, ann) == [1, 16] and results(grader, 89) == [16, 17]
}

test "an attempt that comes after the hold has ended stands in its usual place" {
  var script = crowded
  script[3] = (15 * minute + 2, :submit(ann))
  expect results(play(script), ann) == [1, 32]
}

test "a held student's rerun isn't held, and isn't a turn" {
  script: Script = [(0, :submit(ann)), (0, :others(119)), (10, :limit(true))]
  grader = play(script + [(minute, :replace_a_test)], minutes: 5)
  expect grader.grade(ann).points == 85 and grader.queue().size > 60
  expect grader.turns[ann].hold_end() == ten + 15 * minute
}

test "a limit that comes too late to hold a student doesn't let anyone pass them twice" {
  // Student 6 has a turn at 10:01, while Ann waits, and there's room for one of them at 10:20.
  grader = play([
    (0, :submit(ann)),
    (0, :others(124)),
    (30, :submit(ann)),
    (40, :submit(6)),
    (15 * minute, :limit(true)),
  ])

  expect results(grader, ann) == [1, 21] and results(grader, 6) == [2, 22]
}
