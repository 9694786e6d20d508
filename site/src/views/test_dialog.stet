// Where a test is read, and replaced.
import extra/code_view
import extra/diff_view
import widgets/dialog
import widgets/toasts
import ../dialogs
import ../rules/assignment { Test, handout }
import ../rules/impact { Impact }
import ../shift
import ../simulation/names { name_of }
import ../simulation/night { Complaint }
import ./wording { clock, span }

fn read_dollars(typed: Str) -> Int? {
  amount = try (typed.trim().strip_prefix("$") else typed.trim()).to_int()
  if amount >= 0 { amount } else { none }
}

expect read_dollars(" $9 ") == 9 and read_dollars("0") == 0 and read_dollars("$") is none

fn source_of(test: Test, expected: Int) -> Text {
  "def test_{test.name}():\n"
    + "    # A stay of {span(test.stay * 60)}\n"
    + "    assert fee({test.stay}) == {expected}\n"
}

pub view TestDialog(test: Test) {
  var typed = ""

  live dollars = read_dollars(@typed)
  live version = shift.night.grader.suite.current(test)
  live impact = if @dollars is some(fee) { Impact.of(shift.night.grader, test, fee) } else { none }
  live source = source_of(test, @version.expected)

  fn replace_test() {
    expected = @dollars else return
    if @impact is none { return }
    shift.decide(:replace(test, expected))
    toasts.show("Version {@version.number} of {test.name} is in force.", kind: :success)
    dialogs.close()
  }

  <dialog.Dialog class="review" aria-label="Review {test.name}" on.close={dialogs.close()}>
    <form on.submit={replace_test()}>
      <h2>"{test.name}, version {@version.number}"</h2>
      <p><b>"The handout says: "</b>{handout}</p>
      <label class="answer">
        "So what should {test.stay} minutes cost, in dollars?"
        <input inputmode="numeric" autocomplete="off" autofocus value={edit @typed}/>
      </label>
      if @impact is some(impact) and @dollars is some(fee) {
        <diff_view.Diff
          path="test_fee.py"
          before={@source}
          after={source_of(test, fee)}
          layout={:inline}
        />
        <Cost impact={impact}/>
      } else {
        if @dollars is not none {
          <p role="status">"That's what it expects already."</p>
        } else if not @typed.is_blank() {
          <p role="status" class="danger">"Give a whole number of dollars, from 0 up."</p>
        }
        <code_view.Code text={@source} title="test_fee.py"/>
        <Forum complaints={shift.night.disputes(test)}/>
      }
      <footer>
        <button type="button" on.click={dialogs.close()}>"Leave it"</button>
        <button class="primary" disabled={@impact is none}>"Replace and rerun"</button>
      </footer>
    </form>
  </dialog.Dialog>
}

fn post_for(complaint: Complaint) -> Text {
  (stay, answer) = (complaint.test.stay, complaint.answer)
  match complaint.student % 4 {
    0 => "I get ${answer} for {stay} minutes, and so does the handout. Why do I fail?"
    1 => "Did it on paper three times. It's ${answer}."
    2 => "Is anyone else failing {complaint.test.name} with ${answer}?"
    else =>
      "The grader wants ${complaint.version.expected} for {stay} minutes. That can't be right."
  }
}

view Forum(complaints: List<Complaint>) {
  <div class="forum">
    <h3>"{complaints.size.with_noun("student disputes", "students dispute")} this version"</h3>
    for complaint in complaints[max(0, complaints.size - 3)..] key complaint.student {
      <blockquote>
        {post_for(complaint)}
        <small>"{name_of(complaint.student)}, {clock(complaint.at)}"</small>
      </blockquote>
    }
  </div>
}

view Cost(impact: Impact) {
  <div class="cost">
    <h3>"{impact.obsolete().with_noun("stored result", "stored results")} would be obsolete"</h3>
    <ul>
      <li class="keyed look-regrade">
        <b>"{impact.regraded}"</b>" to regrade, since they count toward a grade"
      </li>
      <li class="keyed look-audit">
        <b>"{impact.audited}"</b>" to audit on idle machines, to see who was misled"
      </li>
      <li class="keyed look-newest"><b>"{impact.on_a_machine}"</b>" to redo in runs under way"</li>
      <li class="keyed look-superseded">
        <b>"{impact.left_alone}"</b>" to leave, since they affect nobody"
      </li>
    </ul>
    <p>
      "That's {span(impact.seconds())} of machine time, where rerunning every test would take "
      "{span(impact.seconds_to_rerun_everything())}."
      if impact.regrades_end_at is some(at) {
        " With the queue as it is, the regrades would end at {clock(at)}."
      }
    </p>
  </div>
}
