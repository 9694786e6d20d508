import ../rules/assignment { Test }
import ../rules/attempt { Attempt }
import ../rules/suite { Suite }
import ../shift

table Mark | label: Str | sign: Str {
  not_run  | "not run"  | ""
  running  | "running"  | ""
  passed   | "passed"   | "✓"
  failed   | "failed"   | "✕"
  obsolete | "obsolete" | "↻"
}

fn mark_of(attempt: Attempt, test: Test, suite: Suite) -> Mark {
  outcome = attempt.outcome(test) else return :not_run
  if attempt.has_obsolete(test, suite) { return :obsolete }
  if outcome.passed { :passed } else { :failed }
}

// A square for each of an attempt's stored results.
pub view Results(attempt: Attempt, running: Test?) {
  <span class="results">
    for test in Test.all {
      mark: Mark = if running == test {
        :running
      } else {
        mark_of(attempt, test, shift.night.grader.suite)
      }
      words = "{test.name}: {mark.label}"
      <i class="mark-{mark.name}" role="img" aria-label={words} data-tip={words}>{mark.sign}</i>
    }
  </span>
}
