// What the assistant has done tonight, and the ways of taking it back.
import widgets/toasts
import ../dialogs
import ../rules/assignment { Student }
import ../shift
import ../simulation/names { name_of }
import ../simulation/night { Choice, shift_start }
import ./credit_choice { coverage_label }
import ./wording { clock }

pub fn describe_choice(choice: Choice) -> Text {
  match choice {
    :take_turns(true) => "Turned fair turns on"
    :take_turns(false) => "Turned fair turns off"
    :skip_superseded(true) => "Began skipping superseded attempts"
    :skip_superseded(false) => "Stopped skipping superseded attempts"
    :reuse_results(true) => "Began reusing results"
    :reuse_results(false) => "Stopped reusing results"
    :skip(student, index) => "Skipped attempt {Int(index) + 1} by {name_of(student)}"
    :limit(students, true) => "Limited {name_or_count(students)}"
    :limit(students, false) => "Lifted the limit on {name_or_count(students)}"
    :share_with_reruns(share) => "Gave regrades {share.with_noun("machine", "machines")}"
    :replace(test, expected) => "Replaced {test.name}, to expect ${expected}"
    :give_credit(test, coverage) => "Credit for {test.name}: {coverage_label(coverage)}"
  }
}

fn name_or_count(students: [Student]) -> Text {
  if students is [only] { name_of(only) } else { "{students.size} students" }
}

pub fn step_back() {
  to = max(shift_start, shift.now - shift.stride)
  go_back(to, shift.night.decisions.count(decision => decision.at <= to))
}

fn go_back(to: Int, kept: Size) {
  undone = shift.night.decisions.size - kept
  shift.go_back(to, kept)
  if undone > 0 {
    toasts.show("Back at {clock(to)}, with {undone.with_noun("decision", "decisions")} undone.")
  }
}

action start_over(seed: u32) {
  skip if running

  is_midway = not shift.night.decisions.is_empty() and not shift.night.is_over()
  detail = "Tonight's decisions will be lost."
  if is_midway and not await dialogs.ask("Start over?", detail: detail, accept: "Start over") {
    return
  }

  shift.start_over(seed)
}

pub view RestartButtons() {
  <button on.click={start_over(shift.night.seed)}>"Replay this night"</button>
  <button on.click={start_over(shift.night.seed +% 1)}>"Try a new class"</button>
}

pub view Decisions() {
  <div class="row">
    <p class="hint">"The same decisions always give the same night, so you can try others."</p>
    <div class="row end"><RestartButtons/></div>
  </div>
  if shift.night.decisions.is_empty() { <p class="empty">"You haven't stepped in yet."</p> }
  <ol class="list" id="decisions" tabindex="-1">
    for i, decision in shift.night.decisions key i {
      <li>
        <div>{describe_choice(decision.choice)}<small>{clock(decision.at)}</small></div>
        <button class="small" on.click={go_back(decision.at, i)}>"Go back to before this"</button>
      </li>
    }
  </ol>
}
