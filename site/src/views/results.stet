import ../rules/assignment { Test }
import ../rules/attempt { Attempt }
import ../rules/suite { Suite }
import ../shift

table Mark | label: Str | sign: Str {
  not_run  | "not run"  | ""
  running  | "running"  | ""
  passed   | "passed"   | "✓"
  failed   | "failed"   | "✕"
  obsolete | "obsolete" | "↻"
}

fn mark_of(attempt: Attempt, test: Test, running: Test?, suite: Suite) -> Mark {
  if running == test { return :running }
  outcome = attempt.outcome(test) else return :not_run
  if attempt.has_obsolete(test, suite) { return :obsolete }
  if outcome.passed { :passed } else { :failed }
}

// A square for each of an attempt's stored results.
pub view Results(attempt: Attempt, running: Test?) {
  <span class="results">
    for test in Test.all {
      mark = mark_of(attempt, test, running, shift.night.grader.suite)
      words = "{test.name}: {mark.label}"
      <i class="mark-{mark.name}" role="img" aria-label={words} data-tip={words}>{mark.sign}</i>
    }
  </span>
}

const headings: List<(Mark, Text)> = [
  (:failed, "Failed"),
  (:obsolete, "Obsolete"),
  (:running, "Running"),
]

// It takes a pointer to see which test a square is, so this names the ones that matter.
pub view ResultNames(attempt: Attempt, running: Test?) {
  for (mark, heading) in headings key mark {
    tests = Test.all.filter(it => mark_of(attempt, it, running, shift.night.grader.suite) == mark)
    if not tests.is_empty() {
      <small class="hint">"{heading}: {tests.map(it => "{it.name}").join(", ")}"</small>
    }
  }
}
