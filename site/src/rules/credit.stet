// Who gets credit for a test that misled them. Like a grade, it's worked out from the stored
// results whenever it's wanted, so it comes and goes as they're rerun.
import json { Json }
import ./assignment { Test, test_count }
import ./attempt { Attempt, Report }
import ./deadline { midnight }
import ./folder { Folder }
import ./suite { Suite }

// Who gets credit for one test.
pub type Coverage = nobody | right_code_failed | anyone_misled

pub Coverage is Json

// The assistant's choice for each test.
pub data Credits { coverages: [Coverage; test_count] = [:nobody; test_count] }

pub fn Credits.of(self, test: Test) -> Coverage { @coverages[Int(test)] }

// Whether a report would earn credit, if it turned out to be wrong.
fn could_earn(report: Report, test: Test, coverage: Coverage) -> Bool {
  report.at <= midnight and match coverage {
    :nobody => false
    :right_code_failed => not report.passed[Int(test)]
    :anyone_misled => true
  }
}

fn earns(report: Report, attempt: Attempt, test: Test, coverage: Coverage) -> Bool {
  could_earn(report, test, coverage)
    and attempt.outcome(test) is some(stored)
    and stored.passed != report.passed[Int(test)]
}

fn has_earned(attempt: Attempt, test: Test, coverage: Coverage) -> Bool {
  attempt.has_report(report => earns(report, attempt, test, coverage))
}

pub fn has_credit(folder: Folder, test: Test, coverage: Coverage) -> Bool {
  coverage != :nobody and folder.attempts.any(attempt => has_earned(attempt, test, coverage))
}

// These are in the tests' order.
pub fn credited_tests(folder: Folder, credits: Credits) -> List<Test> {
  Test.all.filter(test => has_credit(folder, test, credits.of(test)))
}

// Whether a rerun that's still to come could give this credit, or take it away.
pub fn is_in_doubt(folder: Folder, test: Test, coverage: Coverage, suite: Suite) -> Bool {
  coverage != :nobody
    and folder.attempts.any(it => {
      it.has_obsolete(test, suite) and it.has_report(report => could_earn(report, test, coverage))
    })
    and not folder.attempts.any(
      it => it.has_current(test, suite) and has_earned(it, test, coverage)
    )
}

// A report that earned credit, and the index of the attempt that it was on.
pub data Grounds { index: Size, report: Report }

// Reports needn't come in order of attempt, so this looks at them all.
pub fn earliest_grounds(folder: Folder, test: Test, coverage: Coverage) -> Grounds? {
  var found = List<Grounds>()
  for index, attempt in folder.attempts {
    for report in attempt.reports() {
      if earns(report, attempt, test, coverage) { found.push(Grounds { index, report }) }
    }
  }

  found.min_by(it => it.report.at)
}
