// A grade is the better of the last on-time attempt and the last late one. It's worked out from the
// stored results whenever it's wanted, so there is no "final" mark that could be left behind.
import ./assignment { Test }
import ./attempt { Attempt }
import ./credit { Credits, credited_tests, is_in_doubt }
import ./deadline { closing, midnight }
import ./folder { Folder, decides_grade }
import ./suite { Suite }

pub type Status =
  | missing         // Nothing has been submitted.
  | waiting         // An attempt that counts hasn't been graded yet.
  | obsolete        // An attempt that counts has a result from a test that has been replaced.
  | awaiting_audit  // A rerun of an older attempt could give credit, or take it away.
  | provisional     // All is up to date, but the student may still submit.
  | final

// `credit` is how many of the points are thanks to credit.
pub data Grade { points: Int?, credit: Int = 0, status: Status }

// What an attempt would score if every test were run again, in its current version.
spec fn fresh_score(attempt: Attempt, suite: Suite) -> Int {
  earned = Test.all.sum(test => {
    if attempt.program.answer(test) == suite.current(test).expected { Int(test.points) } else { 0 }
  })

  if attempt.submitted_at > midnight { max(0, earned - 20) } else { earned }
}

spec fn is_up_to_date(attempt: Attempt, suite: Suite) -> Bool {
  attempt.stage is :reported(_)
    and every test: Test { attempt.outcome(test)?.version == suite.current(test) }
}

pub spec fn is_settled(all: [Attempt], suite: Suite) -> Bool {
  every i in 0..all.size {
    if decides_grade(all, i) { is_up_to_date(all[i], suite) }
  }
}

// Whether `points` is the best fresh score among those of the first `count` attempts that count.
spec fn is_best_of_first(count: Int, all: [Attempt], suite: Suite, points: Int) -> Bool {
  any i in 0..count {
    decides_grade(all, i) and points == fresh_score(all[i], suite)
  }
    and every i in 0..count {
      not decides_grade(all, i) or points >= fresh_score(all[i], suite)
    }
}

pub fn grade(folder: Folder, suite: Suite, credits: Credits, now: Int) -> Grade {
  spec all = folder.attempts
  claim (result.status == :final) == (is_settled(all, suite) and all.size > 0 and now > closing)

  // Nobody's final grade is higher or lower than the current tests would make it.
  claim if result.status == :final {
    result.points is some(points) and is_best_of_first(all.size, all, suite, points)
  }

  credited = credited_tests(folder, credits)
  var best: Int? = none, best_without = 0, is_waiting = false, is_obsolete = false
  for index, attempt in folder.attempts {
    if folder.is_superseded(index) { continue }
    if attempt.stage is :reported(_) {
      best = max(best else 0, attempt.score(credited))
      best_without = max(best_without, attempt.score())
      if not attempt.is_current(suite) { is_obsolete = true }
    } else {
      is_waiting = true
    }
  }

  awaits_audit = Test.all.any(test => is_in_doubt(folder, test, credits.of(test), suite))
  status =
    status_of(folder.attempts.is_empty(), is_obsolete, is_waiting, awaits_audit, now > closing)
  Grade { points: best, credit: (best else 0) - best_without, status }
}

pub fn Grade.points_before_credit(self) -> Int? { @points.map(points => points - @credit) }

table status_of(
  is_empty: Bool,
  is_obsolete: Bool,
  is_waiting: Bool,
  awaits_audit: Bool,
  is_closed: Bool,
) -> Status {
  true | _    | _    | _    | _     => :missing
  _    | true | _    | _    | _     => :obsolete
  _    | _    | true | _    | _     => :waiting
  _    | _    | _    | true | _     => :awaiting_audit
  _    | _    | _    | _    | false => :provisional
  _    | _    | _    | _    | true  => :final
}
