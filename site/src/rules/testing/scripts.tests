// Scenes that are written as lists, so that a test can add an event anywhere in one.
import ../assignment { Student }
import ../deadline { minute }
import ../grader { Grader }
import ../queue { Policy }
import ./scenes { ann, grader_with, others_submit, set_limit, submit_at, ten_pm, wait_until }

// `others` submit once each, and haven't before. A limit is on Ann.
pub type Event = submit(Student) | others(Int) | limit(Bool) | replace_a_test

// Each event has its time, in seconds from the start.
pub type Script = List<(Int, Event)>

// Ann has a turn, is limited, and submits again behind a crowd. More come just before her hold
// ends, and just after.
pub const crowded: Script = [
  (0, :submit(ann)),
  (0, :others(119)),
  (10, :limit(true)),
  (30, :submit(ann)),
  (15 * minute - 1, :others(6)),
  (15 * minute + 1, :others(60)),
]

// The grader, some minutes into a script.
pub fn play(
  script: Script,
  minutes: Int = 60,
  policy: Policy = Policy {},
  start: Int = ten_pm,
) -> Grader {
  var grader = grader_with(policy)
  for (at, event) in script.sorted_by(it => it.0) {
    if at > minutes * minute { break }
    wait_until(edit grader, start + at)
    match event {
      :submit(student) => submit_at(edit grader, start + at, student)
      :others(count) => others_submit(edit grader, start + at, count)
      :limit(is_limited) => set_limit(edit grader, ann, is_limited)
      :replace_a_test => expect grader.replace_test(:part_hour, 6)
    }
  }

  wait_until(edit grader, start + minutes * minute)
  grader
}
