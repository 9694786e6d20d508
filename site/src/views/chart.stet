// The night so far: the wait for a result above, and the submissions that cause it below. Each
// drawing is in the units of its data and is stretched to fit, so the labels are HTML.
import ../rules/assignment { full_run_seconds }
import ../rules/deadline { hour, midnight, minute }
import ../rules/grader { Grader }
import ../rules/queue { machine_count }
import ../shift
import ./decisions { describe_choice }
import ./wording { clock, clock_hour, span }

const bar_width = 5 * minute
const capacity = machine_count * bar_width / full_run_seconds
const wait_step = 10 * minute

live end = max(shift.now, shift.unattended.now()).ceil_div(hour) * hour
live arrivals = count_arrivals(shift.night.grader)

fn percent(at: Int, of: Int) -> F64 { F64(at) * 100.0 / F64(of) }

pub view Chart() {
  <section class="panel">
    <header>
      <h2>"Waits through the night"</h2>
      <ul class="legend">
        <li class="key-wait">"Wait for a result"</li>
        <li class="key-unattended">"With nobody on duty"</li>
        <li class="key-arrivals">"Submissions in {span(bar_width)}"</li>
      </ul>
    </header>
    <div class="chart">
      <Waits/>
      <Arrivals/>
      <span class="deadline" style.left="{percent(midnight, @end)}%">"Deadline"</span>
      <span class="now" style.left="{percent(shift.now, @end)}%"></span>
      <Flags/>
      <div class="hours" aria-hidden="true">
        for at in 0..@end by hour {
          <span style.left="{percent(at, @end)}%">{clock_hour(at)}</span>
        }
      </div>
    </div>
    <details class="hint">
      <summary>"Submissions, as numbers"</summary>
      <ol>
        for i, count in @arrivals key i { <li>{describe_bar(i, count)}</li> }
      </ol>
    </details>
  </section>
}

// The decisions that were made in one second hang below one another.
view Flags() {
  live times = Set.of(shift.night.decisions.map(decision => decision.at))

  for at in @times {
    <div class="flags" style.left="{percent(at, @end)}%">
      for i, decision in shift.night.decisions.filter(it => it.at == at) key i {
        <i
          class="flag"
          class.replacement={decision.choice is :replace(_, _)}
          data-tip="{clock(at)}: {describe_choice(decision.choice)}"
        ></i>
      }
    </div>
  }
}

// Up is negative in SVG.
fn line_through(waits: [Int]) -> Text {
  List.filled_by(waits.size, i => "{i * minute},{-waits[i]}").join(" ")
}

view Waits() {
  live peak = shift.night.peak_wait()
  live unattended_peak = shift.unattended.peak_wait()
  live top = max(@peak, @unattended_peak).ceil_div(wait_step) * wait_step
  live line = line_through(shift.night.waits)

  <div class="plot waits">
    <svg
      viewBox="0 {-@top} {@end} {@top}"
      preserveAspectRatio="none"
      role="img"
      aria-label="A newcomer's wait peaks at {span(@peak)}, against {span(@unattended_peak)} unattended."
    >
      <line class="rule" x1="0" x2={@end} y1={-@top / 2} y2={-@top / 2}/>
      <polyline class="unattended" points={line_through(shift.unattended.waits)}/>
      <polygon class="under-wait" points="0,0 {@line} {(shift.night.waits.size - 1) * minute},0"/>
      <polyline class="wait" points={@line}/>
    </svg>
    <span class="axis top">"{@top / minute} min"</span>
    <span class="axis middle">"{@top / minute / 2} min"</span>
  </div>
}

fn count_arrivals(grader: Grader) -> List<Int> {
  var counts = List.filled(grader.now / bar_width + 1, 0)
  for folder in grader.folders {
    for attempt in folder.attempts { counts[attempt.submitted_at / bar_width] += 1 }
  }

  counts
}

fn describe_bar(position: Int, count: Int) -> Text {
  "{count} submitted from {clock(position * bar_width)}"
}

view Arrivals() {
  live usual_top = count_arrivals(shift.unattended.grader).max() else 0
  live top = max(@usual_top, @arrivals.max() else 0)

  <div class="plot arrivals">
    <svg
      viewBox="0 {-@top} {@end} {@top}"
      preserveAspectRatio="none"
      role="img"
      aria-label="Submissions in each {span(bar_width)}. The machines can keep up with {capacity}."
    >
      for i, count in @arrivals key i {
        <rect
          x={i * bar_width}
          y={-count}
          width={bar_width * 4 / 5}
          height={count}
          data-tip={describe_bar(i, count)}
        />
      }
      <line class="capacity" x1="0" x2={@end} y1={-capacity} y2={-capacity}/>
    </svg>
    <span class="axis" style.top="{100.0 - percent(capacity, @top)}%">"{capacity}"</span>
    <span class="note" style.bottom="{percent(capacity, @top)}%">"Machines' limit"</span>
  </div>
}
