// A grade is the better of the last on-time attempt and the last late one. It's worked out from the
// stored results whenever it's wanted, so there is no "final" mark that could be left behind.
import ./assignment { Test }
import ./attempt { Attempt }
import ./credit {
  Credits, credited_tests, deserves_credit, is_credit_settled, is_in_doubt, settled_credit_stays,
}
import ./deadline { closing }
import ./folder { Folder, decides_grade, keeps_submissions, only_catches_up }
import ./suite { Suite }

pub type Status =
  | missing         // Nothing has been submitted.
  | waiting         // An attempt that counts hasn't been graded yet.
  | obsolete        // An attempt that counts has a result from a test that has been replaced.
  | awaiting_audit  // A rerun of an older attempt could give credit, or take it away.
  | provisional     // All is up to date, but the student may still submit.
  | final

// `credit` is how many of the points are thanks to credit.
pub data Grade { points: Int?, credit: Int = 0, status: Status }

// What an attempt would score if every test were run again, in its current version.
spec fn fresh_score(attempt: Attempt, suite: Suite, credited: [Test]) -> Int {
  earned = Test.all.sum(test => {
    passes = attempt.program.answer(test) == suite.current(test).expected
    if passes or credited.has(test) { Int(test.points) } else { 0 }
  })

  if attempt.submitted_at > 14_400 { max(0, earned - 20) } else { earned }
}

spec fn deserved_tests(all: [Attempt], suite: Suite, credits: Credits) -> [Test] {
  Test.all.filter(test => deserves_credit(all, test, credits.of(test), suite))
}

spec fn is_up_to_date(attempt: Attempt, suite: Suite) -> Bool {
  attempt.stage is :reported(_)
    and every test: Test { attempt.outcome(test)?.version == suite.current(test) }
}

pub spec fn is_settled(all: [Attempt], suite: Suite) -> Bool {
  every i in 0..all.size {
    if decides_grade(all, i) { is_up_to_date(all[i], suite) }
  }
}

pub spec fn has_settled_credit(all: [Attempt], suite: Suite, credits: Credits) -> Bool {
  every test: Test { is_credit_settled(all, test, credits.of(test), suite) }
}

// Whether `points` is the best fresh score among the attempts that count.
spec fn is_best_afresh(all: [Attempt], suite: Suite, credited: [Test], points: Int) -> Bool {
  any i in 0..all.size {
    decides_grade(all, i) and points == fresh_score(all[i], suite, credited)
  }
    and every i in 0..all.size {
      not decides_grade(all, i) or points >= fresh_score(all[i], suite, credited)
    }
}

spec fn is_scored(all: [Attempt], index: Int) -> Bool {
  decides_grade(all, index) and all[index].stage is :reported(_)
}

// Whether `best` is the best stored score among those of the first `count` attempts that count.
spec fn is_best_of_first(count: Int, all: [Attempt], credited: [Test], best: Int?) -> Bool {
  match best {
    some(points) => any i in 0..count { is_scored(all, i) and points == all[i].score(credited) }
      and every i in 0..count { not is_scored(all, i) or points >= all[i].score(credited) }
    none => every i in 0..count { not is_scored(all, i) }
  }
}

fn best_score(folder: Folder, credited: [Test]) -> Int? {
  claim is_best_of_first(folder.attempts.size, folder.attempts, credited, result)

  var best: Int? = none
  for index, attempt in folder.attempts {
    if folder.is_superseded(index) or attempt.stage is not :reported(_) { continue }
    best = max(best else 0, attempt.score(credited))
  }

  best
}

fn status_in(folder: Folder, suite: Suite, credits: Credits, now: Int) -> Status {
  spec all = folder.attempts
  spec is_graded = all.size > 0 and is_settled(all, suite)
  claim (result == :final)
    == (is_graded and has_settled_credit(all, suite, credits) and now > 16_200)
  claim (result == :awaiting_audit) == (is_graded and not has_settled_credit(all, suite, credits))

  var is_waiting = false, is_obsolete = false
  for index, attempt in folder.attempts {
    invariant (is_waiting or is_obsolete)
      == any i in 0..index { decides_grade(all, i) and not is_up_to_date(all[i], suite) }

    if folder.is_superseded(index) { continue }
    if attempt.stage is not :reported(_) {
      is_waiting = true
    } else if not attempt.is_current(suite) {
      is_obsolete = true
    }
  }

  awaits_audit = Test.all.any(test => is_in_doubt(folder, test, credits.of(test), suite))
  status_of(folder.attempts.is_empty(), is_obsolete, is_waiting, awaits_audit, now > closing)
}

pub fn grade(folder: Folder, suite: Suite, credits: Credits, now: Int) -> Grade {
  spec all = folder.attempts

  // Nobody's final grade is higher or lower than the current tests and the choices would make it.
  claim if result.status == :final {
    result.points is some(points)
      and is_best_afresh(all, suite, deserved_tests(all, suite, credits), points)
      and is_best_afresh(all, suite, [], points - result.credit)
  }

  // Final or not, credit takes nothing away, and adds no more than the credited tests are worth.
  claim 0 <= result.credit <= worth(credited_tests(folder, credits))

  credited = credited_tests(folder, credits)
  points = best_score(folder, credited)
  without = if credited.is_empty() { points } else { best_score(folder, []) }
  status = status_in(folder, suite, credits, now)
  proof best_gains_at_most_its_worth(all, credited, points, without)
  if status == :final {
    // With no credit in doubt, the student has just the credit that they deserve.
    prove every test: Test {
      not is_in_doubt(folder, test, credits.of(test), suite)
        and credited.has(test) == deserves_credit(all, test, credits.of(test), suite)
    }

    // With nothing left to rerun, the stored results are what fresh runs would give.
    proof is_best_when_settled(all, suite, credited, deserved_tests(all, suite, credits), points)
    proof is_best_when_settled(all, suite, [], [], without)
  }

  Grade { points, credit: (points else 0) - (without else 0), status }
}

spec fn worth(credited: [Test]) -> Int {
  Test.all.sum(test => if credited.has(test) { Int(test.points) } else { 0 })
}

proof fn adds_at_most_its_worth(attempt: Attempt, credited: [Test]) {
  claim 0 <= attempt.score(credited) - attempt.score([]) <= worth(credited)
}

proof fn best_gains_at_most_its_worth(all: [Attempt], credited: [Test], best: Int?, without: Int?) {
  require is_best_of_first(all.size, all, credited, best)
  require is_best_of_first(all.size, all, [], without)
  claim 0 <= (best else 0) - (without else 0) <= worth(credited)

  prove every i in 0..all.size {
    0 <= all[i].score(credited) - all[i].score([]) <= worth(credited)
  } by {
    adds_at_most_its_worth(all[i], credited)
  }
}

proof fn scores_as_afresh(attempt: Attempt, suite: Suite, credited: [Test], deserved: [Test]) {
  require every test: Test { credited.has(test) == deserved.has(test) }
  claim if is_up_to_date(attempt, suite) {
    attempt.score(credited) == fresh_score(attempt, suite, deserved)
  }
}

proof fn is_best_when_settled(
  all: [Attempt],
  suite: Suite,
  credited: [Test],
  deserved: [Test],
  best: Int?,
) {
  require all.size > 0
    and is_settled(all, suite)
    and is_best_of_first(all.size, all, credited, best)
  require every test: Test { credited.has(test) == deserved.has(test) }
  claim best is some(points) and is_best_afresh(all, suite, deserved, points)

  prove every i in 0..all.size {
    if decides_grade(all, i) {
      all[i].score(credited) == fresh_score(all[i], suite, deserved)
    }
  } by {
    scores_as_afresh(all[i], suite, credited, deserved)
  }
}

pub fn Grade.points_before_credit(self) -> Int? { @points.map(points => points - @credit) }

table status_of(
  is_empty: Bool,
  is_obsolete: Bool,
  is_waiting: Bool,
  awaits_audit: Bool,
  is_closed: Bool,
) -> Status {
  true | _    | _    | _    | _     => :missing
  _    | true | _    | _    | _     => :obsolete
  _    | _    | true | _    | _     => :waiting
  _    | _    | _    | true | _     => :awaiting_audit
  _    | _    | _    | _    | false => :provisional
  _    | _    | _    | _    | true  => :final
}

// Nothing that the machines can do after midnight reopens a final grade, or moves it.
pub proof fn final_grade_stays(
  before: Folder,
  after: Folder,
  suite: Suite,
  credits: Credits,
  now: Int,
) {
  require now <= 16_200 or only_catches_up(before.attempts, after.attempts, suite)

  spec earlier = grade(before, suite, credits, now)
  claim earlier.status != :final or grade(after, suite, credits, now) == earlier

  if earlier.status != :final { return }
  spec was = before.attempts
  spec all = after.attempts
  prove every i in 0..all.size { decides_grade(all, i) == decides_grade(was, i) }
  prove is_settled(all, suite)
  prove every test: Test {
    is_credit_settled(all, test, credits.of(test), suite)
      and deserves_credit(all, test, credits.of(test), suite)
        == deserves_credit(was, test, credits.of(test), suite)
  } by {
    settled_credit_stays(was, all, test, credits.of(test), suite)
  }

  spec later = grade(after, suite, credits, now)
  prove later.status == :final
  spec deserved = deserved_tests(was, suite, credits)
  prove deserved_tests(all, suite, credits) == deserved
  proof best_afresh_stays(was, all, suite, deserved, earlier.points else 0, later.points else 0)
  proof best_afresh_stays(
    was,
    all,
    suite,
    [],
    (earlier.points else 0) - earlier.credit,
    (later.points else 0) - later.credit,
  )
}

proof fn best_afresh_stays(
  was: [Attempt],
  all: [Attempt],
  suite: Suite,
  credited: [Test],
  earlier: Int,
  later: Int,
) {
  require was.size == all.size and keeps_submissions(was, all)
  require is_best_afresh(was, suite, credited, earlier)
    and is_best_afresh(all, suite, credited, later)
  claim later == earlier
}
