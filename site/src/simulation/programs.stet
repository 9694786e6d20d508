// What's really right, and the ways of getting it wrong. The grader knows none of this.
import random { Rng }
import ../rules/assignment { Program, Test, test_count }

const day = 24 * 60

// The fee that the handout asks for.
pub fn right_answer(test: Test) -> Int {
  if test.stay <= 15 { return 0 }
  test.stay / day * 20 + min(20, (test.stay % day).ceil_div(60) * 3)
}

// What a program answers if it has the bug that the test is there to catch.
pub table usual_mistake(test: Test) -> Int {
  :quick_stop  => 3
  :free_limit  => 3
  :first_hour  => 0
  :exact_hours => 9
  :part_hour   => 6
  :daily_cap   => 30
  :overnight   => 20
  :whole_week  => 143
}

// Any other bug. It fails a faulty test as well as a sound one.
fn odd_mistake(test: Test) -> Int { right_answer(test) + 1 }

pub fn with_bugs(bugs: [Test]) -> Program {
  var answers = [0; test_count]
  for test in Test.all {
    answers[Int(test)] = if bugs.has(test) { usual_mistake(test) } else { right_answer(test) }
  }

  Program { answers }
}

// The later tests are harder. `skill` is from 0 to 1.
pub fn first_draft(edit rng: Rng, skill: F64) -> Program {
  var draft = with_bugs([])
  for position, test in Test.all {
    risk = (1.0 - skill) * (0.25 + 0.07 * F64(position))
    roll = rng.float()
    if roll < risk / 2.0 {
      draft.answers[position] = odd_mistake(test)
    } else if roll < risk {
      draft.answers[position] = usual_mistake(test)
    }
  }

  draft
}

expect with_bugs([]).answers == [0, 0, 3, 6, 9, 20, 23, 140]
expect Test.all.all(test => usual_mistake(test) != right_answer(test))
