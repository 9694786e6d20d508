// Where the assistant chooses who gets credit for each replaced test.
import widgets/dialog
import ../dialogs
import ../rules/assignment { Test }
import ../rules/credit { Coverage }
import ../rules/credit_effect { Effect }
import ../shift

pub table coverage_label(coverage: Coverage) -> Str {
  :nobody            => "Nobody"
  :right_code_failed => "Right code failed"
  :anyone_misled     => "Anyone misled"
}

pub table describe_coverage(coverage: Coverage) -> Str {
  :nobody            => "The test counts only for those who pass it."
  :right_code_failed => "The test counts as passed for those who were wrongly told by midnight that it failed."
  :anyone_misled     => "The test counts as passed for those who were told anything wrong of it by midnight."
}

pub view CreditChoices() {
  for test in Test.all if shift.night.grader.suite.was_replaced(test) {
    chosen = shift.night.grader.credits.of(test)
    <div class="choice" id="credit-{test.name}">
      <b>"Who gets credit for {test.name}?"</b>
      <div class="segmented" role="group" aria-label="Who gets credit for {test.name}">
        for coverage in Coverage.all {
          <button
            aria-pressed={coverage == chosen}
            on.click={if coverage != chosen { dialogs.open(:credit(test, coverage)) }}
          >
            {coverage_label(coverage)}
          </button>
        }
      </div>
    </div>
  }
}

fn describe_moves(effect: Effect) -> Text {
  moved = effect.risen + effect.fallen
  if moved == 0 { return "No grade would move at once." }
  direction = if effect.risen > 0 { "rise" } else { "fall" }
  "{moved.with_noun("grade", "grades")} would {direction} at once, "
    + "by {effect.points_moved.with_commas()} points in all."
}

pub view CreditDialog(test: Test, coverage: Coverage) {
  live effect = Effect.of(shift.night.grader, test, coverage)

  fn agree() {
    shift.decide(:give_credit(test, coverage))
    dialogs.close()
  }

  <dialog.Dialog class="preview" aria-label="Credit for {test.name}" on.close={dialogs.close()}>
    <form on.submit={agree()}>
      <h2>"Credit for {test.name}: {coverage_label(coverage)}"</h2>
      <p>{describe_coverage(coverage)}</p>
      <ul>
        <li class="keyed grade-final">{describe_moves(@effect)}</li>
        <li class="keyed grade-awaiting_audit">
          "{@effect.awaiting_audit.with_noun("grade", "grades")} would be awaiting audit."
        </li>
      </ul>
      <p class="hint">"Reruns and new attempts can move more. You can choose again at any time."</p>
      <footer>
        <button type="button" on.click={dialogs.close()}>"Leave it"</button>
        <button class="primary">"Make this choice"</button>
      </footer>
    </form>
  </dialog.Dialog>
}
