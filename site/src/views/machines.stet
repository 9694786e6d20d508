// Each machine, with the work that's planned for it sliding in from the right.
import ../dialogs
import ../rules/deadline { minute }
import ../rules/plan { Slot }
import ../rules/queue { machine_count }
import ../shift
import ../simulation/names { initials_of, name_of }
import ./job_looks { Look, look_of }
import ./results { Results }
import ./wording { clock }

const horizon = 15 * minute

fn percent_of_lane(seconds: Int) -> F64 { F64(seconds) * 100.0 / F64(horizon) }

pub view Machines() {
  live slots = shift.plan.slots()
  live shown = @slots.filter(slot => slot.starts_at < shift.now + horizon)

  <section class="panel" id="machines">
    <header>
      <h2>"Machines, and what's planned for them"</h2>
      <ul class="legend">
        for look in Look.all {
          <li class="look-{look.name}" data-tip={look.meaning}>{look.label}</li>
        }
      </ul>
    </header>
    <div class="board">
      for machine in 0..machine_count {
        <Machine machine={machine}/>
        <div class="lane" aria-hidden="true">
          <div class="belt" style.translate="{percent_of_lane(-shift.now)}%">
            for slot in @shown if slot.machine == machine key (slot.job.student, slot.job.index) {
              <Block slot={slot}/>
            }
          </div>
        </div>
      }
      <div class="scale" aria-hidden="true">
        for label in ["now", "+5 min", "+10 min", "+15 min"] { <span>{label}</span> }
      </div>
    </div>
    <p class="hint" id="backlog">
      if @slots.map(slot => slot.ends_at).max() is some(end) {
        beyond = @slots.size - @shown.size
        if beyond > 0 {
          "{beyond.with_noun("more job is", "more jobs are")} planned after these. "
        }
        "If nothing else comes in, the machines finish at {clock(end)}."
      } else {
        "There's nothing to run."
      }
    </p>
  </section>
}

view Machine(machine: Size) {
  <div class="machine">
    if shift.night.grader.machines[machine] is some(run) {
      attempt = shift.night.grader.folders[run.job.student].attempts[run.job.index]
      <span class="owner">{name_of(run.job.student)}</span>
      <Results attempt={attempt} running={run.test}/>
    } else {
      <span class="owner muted">"Machine {machine + 1} is idle"</span>
    }
  </div>
}

view Block(slot: Slot) {
  look = look_of(slot.job, shift.night.grader.policy)

  <button
    class="plain block look-{look.name}"
    tabindex="-1"
    style.left="{percent_of_lane(slot.starts_at)}%"
    style.width="{percent_of_lane(slot.ends_at - slot.starts_at)}%"
    data-tip="{name_of(slot.job.student)}, attempt {slot.job.index + 1} · {look.label}"
    on.click={dialogs.open(:student(slot.job.student))}
  >
    if slot.ends_at - slot.starts_at >= minute / 2 { <span>{initials_of(slot.job.student)}</span> }
  </button>
}
