import widgets/dialog
import widgets/shortcuts
import ../dialogs
import ../rules/attempt { late_penalty }
import ../rules/deadline { closing }
import ../rules/queue { hold_length }
import ./job_looks { Look }
import ./keys { commands }
import ./wording { clock, span }

pub view Help() {
  <dialog.Dialog class="help" aria-label="How it works" on.close={dialogs.close()}>
    <div class="stack">
      <div class="row">
        <h2>"How it works"</h2>
        <button class="end" on.click={dialogs.close()}>"Close"</button>
      </div>
      <h3>"Three things hold, whatever you do"</h3>
      <ol>
        <li>
          <b>"Only the time of submission makes work late. "</b>
          "After midnight it loses {late_penalty} points, and it's taken until {clock(closing)}."
        </li>
        <li>
          <b>"A last on-time attempt is never skipped. "</b>
          "A late one doesn't take its place, and counts only if it scores more."
        </li>
        <li>
          <b>"A final grade rests on current tests alone. "</b>
          "Replace a test, and the grade reopens until that test has been rerun."
        </li>
      </ol>
      <h3>"What the machines run"</h3>
      <ul>
        for look in Look.all {
          <li class="keyed look-{look.name}"><b>"{look.label}. "</b>{look.meaning}</li>
        }
      </ul>
      <h3>"What a limit does"</h3>
      <p>
        "A turn is the start of a new attempt on a machine. For {span(hold_length)} from their last "
        "one, a limited student is held, and their attempts wait behind other new work and regrades. "
        "Then they join the back of the ordinary line. A limit refuses nothing, and makes nothing late."
      </p>
      <h3>"Keys"</h3>
      <shortcuts.Sheet commands={commands}/>
    </div>
  </dialog.Dialog>
}
