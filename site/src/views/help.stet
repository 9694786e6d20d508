import widgets/dialog
import widgets/shortcuts
import ../dialogs
import ../rules/attempt { late_penalty }
import ../rules/credit { Coverage }
import ../rules/deadline { closing }
import ../rules/turns { hold_length }
import ./credit_choice { coverage_label, describe_coverage }
import ./job_looks { Look }
import ./keys { commands }
import ./wording { clock, span }

pub view Help() {
  <dialog.Dialog class="help" aria-label="How it works" on.close={dialogs.close()}>
    <div class="stack">
      <div class="row">
        <h2>"How it works"</h2>
        <button class="end" on.click={dialogs.close()}>"Close"</button>
      </div>
      <h3>"Three things hold, whatever you do"</h3>
      <ol>
        <li>
          <b>"Only the time of submission makes work late. "</b>
          "After midnight it loses {late_penalty} points, and it's taken until {clock(closing)}."
        </li>
        <li>
          <b>"A last on-time attempt is never skipped. "</b>
          "A late one doesn't take its place, and counts only if it scores more."
        </li>
        <li>
          <b>"A final grade rests on current tests alone. "</b>
          "Replace a test, and the grade reopens until that test has been rerun. "
          "Only that, or a choice of credit, can move it."
        </li>
      </ol>
      <h3>"What the machines run"</h3>
      <ul>
        for look in Look.all {
          <li class="keyed look-{look.name}"><b>"{look.label}. "</b>{look.meaning}</li>
        }
      </ul>
      <h3>"What a limit does"</h3>
      <p>
        "A turn is the start of a new attempt on a machine. For {span(hold_length)} from their last "
        "one, a limited student is held, and their attempts wait behind other new work and regrades. "
        "Then they join the back of the ordinary line. A limit refuses nothing, and makes nothing late."
      </p>
      <h3>"What reusing results does"</h3>
      <p>
        "While it's on, code that gives the same eight answers as one of that student's reported "
        "attempts takes the newest one's results, and is reported at once, with no machine. It isn't "
        "a turn, and a held student gets it too. Otherwise it's an attempt like any other, with its "
        "own time. Obsolete results aren't reused, and attempts that are in the queue stay there."
      </p>
      <h3>"What credit does"</h3>
      <p>
        "Under Misled, you choose who gets credit for each replaced test, and can change that at any time."
      </p>
      <ul id="coverages">
        for coverage in Coverage.all {
          <li><b>"{coverage_label(coverage)}. "</b>{describe_coverage(coverage)}</li>
        }
      </ul>
      <p>
        "Credit applies to both attempts that count, and late work still loses {late_penalty} points. "
        "It goes by stored results, so a grade is “Awaiting audit”, and not final, while a rerun of "
        "an older attempt could give its student credit or take it away."
      </p>
      <h3>"Keys"</h3>
      <shortcuts.Sheet commands={commands}/>
    </div>
  </dialog.Dialog>
}
