// Who gets credit for a test that misled them. Like a grade, it's worked out from the stored
// results whenever it's wanted, so it comes and goes as they're rerun.
import json { Json }
import ./assignment { Test, test_count }
import ./attempt { Attempt, Report }
import ./deadline { midnight }
import ./folder { Folder, only_catches_up }
import ./suite { Suite }

// Who gets credit for one test.
pub type Coverage = nobody | right_code_failed | anyone_misled

pub Coverage is Json

// The assistant's choice for each test.
pub data Credits { coverages: [Coverage; test_count] = [:nobody; test_count] }

pub fn Credits.of(self, test: Test) -> Coverage { @coverages[Int(test)] }

// The reports that a choice covers.
spec fn is_covered(report: Report, test: Test, coverage: Coverage) -> Bool {
  report.at <= 14_400
    and (coverage == :anyone_misled
      or (coverage == :right_code_failed and not report.passed[Int(test)]))
}

// Whether a report on this attempt, which the choice covers, said otherwise than `passes`.
spec fn was_told_otherwise(attempt: Attempt, test: Test, coverage: Coverage, passes: Bool) -> Bool {
  any report in attempt.told() {
    is_covered(report, test, coverage) and report.passed[Int(test)] != passes
  }
}

spec fn is_contradicted(attempt: Attempt, test: Test, coverage: Coverage) -> Bool {
  attempt.outcome(test) is some(stored)
    and was_told_otherwise(attempt, test, coverage, stored.passed)
}

// Whether the student would have credit if the current test were run afresh on every attempt.
pub spec fn deserves_credit(all: [Attempt], test: Test, coverage: Coverage, suite: Suite) -> Bool {
  any i in 0..all.size {
    was_told_otherwise(
      all[i],
      test,
      coverage,
      all[i].program.answer(test) == suite.current(test).expected,
    )
  }
}

// Whether a current result has earned credit, or else every result that could is current.
pub spec fn is_credit_settled(
  all: [Attempt],
  test: Test,
  coverage: Coverage,
  suite: Suite,
) -> Bool {
  any i in 0..all.size {
    all[i].has_current(test, suite) and is_contradicted(all[i], test, coverage)
  }
    or every i in 0..all.size {
      all[i].has_current(test, suite)
        or every report in all[i].told() { not is_covered(report, test, coverage) }
    }
}

// Whether a report would earn credit, if it turned out to be wrong.
fn could_earn(report: Report, test: Test, coverage: Coverage) -> Bool {
  report.at <= midnight and match coverage {
    :nobody => false
    :right_code_failed => not report.passed[Int(test)]
    :anyone_misled => true
  }
}

fn earns(report: Report, attempt: Attempt, test: Test, coverage: Coverage) -> Bool {
  could_earn(report, test, coverage)
    and attempt.outcome(test) is some(stored)
    and stored.passed != report.passed[Int(test)]
}

fn has_earned(attempt: Attempt, test: Test, coverage: Coverage) -> Bool {
  claim result == is_contradicted(attempt, test, coverage)

  attempt.has_report(report => earns(report, attempt, test, coverage))
}

pub fn has_credit(folder: Folder, test: Test, coverage: Coverage) -> Bool {
  claim result == any attempt in folder.attempts { is_contradicted(attempt, test, coverage) }

  coverage != :nobody and folder.attempts.any(attempt => has_earned(attempt, test, coverage))
}

// These are in the tests' order.
pub fn credited_tests(folder: Folder, credits: Credits) -> List<Test> {
  claim every test: Test {
    result.has(test) == has_credit(folder, test, credits.of(test))
  }

  Test.all.filter(test => has_credit(folder, test, credits.of(test)))
}

// Whether a rerun that's still to come could give this credit, or take it away.
pub fn is_in_doubt(folder: Folder, test: Test, coverage: Coverage, suite: Suite) -> Bool {
  claim result == not is_credit_settled(folder.attempts, test, coverage, suite)

  // Once it isn't, nobody has credit that they don't deserve, or lacks any that they do.
  claim result
    or has_credit(folder, test, coverage) == deserves_credit(folder.attempts, test, coverage, suite)

  coverage != :nobody
    and folder.attempts.any(it => {
      not it.has_current(test, suite)
        and it.has_report(report => could_earn(report, test, coverage))
    })
    and not folder.attempts.any(
      it => it.has_current(test, suite) and has_earned(it, test, coverage)
    )
}

// Reruns and later reports can't unsettle credit, or change who deserves it.
pub proof fn settled_credit_stays(
  before: [Attempt],
  after: [Attempt],
  test: Test,
  coverage: Coverage,
  suite: Suite,
) {
  require only_catches_up(before, after, suite) and is_credit_settled(before, test, coverage, suite)
  claim is_credit_settled(after, test, coverage, suite)
  claim deserves_credit(after, test, coverage, suite)
    == deserves_credit(before, test, coverage, suite)
}

// A report that earned credit, and the index of the attempt that it was on.
pub data Grounds { index: Size, report: Report }

// Reports needn't come in order of attempt, so this looks at them all.
pub fn earliest_grounds(folder: Folder, test: Test, coverage: Coverage) -> Grounds? {
  claim (result is none) == not has_credit(folder, test, coverage)
  claim if result is some(grounds) {
    grounds.index < folder.attempts.size
      and folder.attempts[grounds.index].told().has(grounds.report)
      and earns(grounds.report, folder.attempts[grounds.index], test, coverage)
  }

  claim every attempt in folder.attempts {
    every report in attempt.told() {
      if earns(report, attempt, test, coverage) {
        result is some(grounds) and grounds.report.at <= report.at
      }
    }
  }

  var earliest: Grounds? = none
  for index, attempt in folder.attempts {
    report = earliest_on(attempt, test, coverage) else continue
    if earliest is not some(known) or report.at < known.report.at {
      earliest = Grounds { index, report }
    }
  }

  earliest
}

fn earliest_on(attempt: Attempt, test: Test, coverage: Coverage) -> Report? {
  claim (result is none) == not has_earned(attempt, test, coverage)
  claim if result is some(first) {
    attempt.told().has(first) and earns(first, attempt, test, coverage)
  }

  claim every report in attempt.told() {
    if earns(report, attempt, test, coverage) { result is some(first) and first.at <= report.at }
  }

  attempt.reports().filter(it => earns(it, attempt, test, coverage)).min_by(it => it.at)
}
