// What it would cost to replace a test, worked out before anything is changed.
import ./assignment { Test, full_run_seconds }
import ./grader { Grader }
import ./plan { Plan }
import ./queue { work_needed }

// The stored results that would be obsolete, by what would become of them.
pub data Impact {
  regraded: Int = 0,
  audited: Int = 0,
  on_a_machine: Int = 0,
  left_alone: Int = 0,
  regrades_end_at: Int?,
  test: Test,
}

// This is none if the replacement would be refused.
pub fn Impact.of(take trial: Grader, test: Test, expected: Int) -> Impact? {
  if not trial.replace_test(test, expected) { return none }
  var impact = Impact { regrades_end_at: Plan.of(trial).end_of(:regrade), test }
  for student, folder in trial.folders {
    for index, attempt in folder.attempts {
      if not attempt.has_obsolete(test, trial.suite) { continue }
      match work_needed(folder, index, trial.suite) {
        some(:regrade) => impact.regraded += 1
        some(:audit) => impact.audited += 1
        some(:first_run) => impact.on_a_machine += 1
        // A regrade goes on until every result is current, even if it's been superseded meanwhile.
        none if trial.is_running(student, index) => impact.on_a_machine += 1
        none => impact.left_alone += 1
      }
    }
  }

  impact
}

pub fn Impact.obsolete(self) -> Int { @regraded + @audited + @on_a_machine + @left_alone }

pub fn Impact.seconds(self) -> Int { (@obsolete() - @left_alone) * @test.seconds }

pub fn Impact.seconds_to_rerun_everything(self) -> Int { @obsolete() * full_run_seconds }
