// A plain model of a grade. It calls none of the grader's rules.
import ../assignment { Test }
import ../credit { Credits }
import ../folder { Folder }
import ../suite { Suite }

// Whether running the current test afresh would contradict a report that the choice covers.
fn deserves_credit(folder: Folder, test: Test, suite: Suite, credits: Credits) -> Bool {
  folder.attempts.any(attempt => {
    is_right = attempt.program.answer(test) == suite.current(test).expected
    was_misled = attempt.reports().any(it => it.at <= 14_400 and it.passed[Int(test)] != is_right)
    match credits.of(test) {
      :nobody => false
      :right_code_failed => was_misled and is_right
      :anyone_misled => was_misled
    }
  })
}

// The grade that the spec asks for, from nothing but what was submitted and reported, and when.
pub fn deserved_points(folder: Folder, suite: Suite, credits: Credits = Credits {}) -> Int? {
  credited = Test.all.filter(test => deserves_credit(folder, test, suite, credits))
  var on_time: Int? = none, late: Int? = none
  for attempt in folder.attempts {
    passes = Test.all.filter(test => {
      credited.has(test) or attempt.program.answer(test) == suite.current(test).expected
    })

    points = passes.sum(test => Int(test.points))
    if attempt.submitted_at <= 14_400 { on_time = points } else { late = max(0, points - 20) }
  }

  [on_time, late].filter_map(it => it).max()
}
