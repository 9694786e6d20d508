// A class that's small enough to work out by hand. A faulty part_hour treats each of them in a
// different way.
import ../assignment { Program, Student }
import ../credit { Coverage }
import ../deadline { midnight, minute }
import ../grader { Grader }
import ../suite { Suite }
import ./samples { correct, rounds_down }
import ./scenes { ann, bob, cy, di, eve, fay, gus, pass_time, submit_at, ten_pm, wait_until }

pub const seven = [ann, bob, cy, di, eve, fay, gus]

// The class at 12:40:00 am, when part_hour has just been replaced to expect 9.
pub fn just_replaced(fay_starts_at: Int = midnight - 59) -> Grader {
  submissions: List<(Int, Student, Program)> = [
    (ten_pm, ann, correct),
    (ten_pm, bob, rounds_down),
    (ten_pm, cy, Program { answers: [0, 0, 3, 6, 10, 20, 23, 140] }),
    (ten_pm, di, correct),
    (ten_pm, eve, rounds_down),
    (ten_pm, gus, Program { answers: [0, 0, 3, 9, 9, 20, 20, 143] }),
    (ten_pm + 10 * minute, ann, rounds_down),
    (ten_pm + 10 * minute, eve, correct),
    (ten_pm + 20 * minute, eve, rounds_down),
    (fay_starts_at, fay, correct),
    (midnight - 30, fay, rounds_down),
    (midnight + 10 * minute, gus, rounds_down),
  ]

  var grader = Grader(Suite(rounds_down))
  for (at, student, program) in submissions {
    submit_at(edit grader, at, student, program: program)
  }

  wait_until(edit grader, midnight + 40 * minute)
  expect grader.replace_test(:part_hour, 9)
  grader
}

// The class at 12:45 am, with every rerun done and then this choice made.
pub fn after_choosing(coverage: Coverage, fay_starts_at: Int = midnight - 59) -> Grader {
  var grader = just_replaced(fay_starts_at: fay_starts_at)
  pass_time(edit grader, 5 * minute)
  expect grader.give_credit(:part_hour, coverage) == (coverage != :nobody)
  grader
}
