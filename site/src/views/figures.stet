// The row of headline numbers.
import ../rules/assignment { class_size }
import ../rules/deadline { closing }
import ../shift
import ../simulation/names { name_of }
import ./wording { clock, span }

pub view Figures() {
  live waiting = shift.plan.waiting_attempts()
  live students = Set.of(@waiting.map(job => job.student)).size
  live folders = shift.night.grader.folders
  live late = @folders.sum(folder => folder.attempts.count(it => it.is_late()))
  live skipped = @folders.sum(folder => folder.attempts.count(it => it.stage is :skipped(_)))
  live reused = @folders.sum(folder => folder.attempts.count(it => it.is_reused()))

  <dl class="figures">
    if shift.now <= closing {
      <Figure id="wait" label="Wait for a result" value={span(shift.plan.newcomer_wait)}>
        "for a newcomer"
      </Figure>
    } else {
      <Figure id="wait" label="Wait for a result" value="–">"nobody can submit"</Figure>
    }
    <Figure id="queued" label="Attempts in the queue" value="{@waiting.size}">
      "from {@students.with_noun("student", "students")}"
    </Figure>
    if shift.plan.longest_waiting() is some(oldest) {
      <Figure
        id="oldest"
        label="Longest in the queue"
        value={span(shift.now - oldest.in_line_since)}
      >
        {name_of(oldest.student)}
      </Figure>
    } else {
      <Figure id="oldest" label="Longest in the queue" value="–">"nobody is waiting"</Figure>
    }
    <Figure
      id="submitted"
      label="Submitted"
      value={@folders.sum(it => it.attempts.size).with_commas()}
    >
      "{@late} late, {@skipped} skipped"
      if @reused > 0 {
        ", " <span class="reused">"{@reused.with_commas()} reused"</span>
      }
    </Figure>
    <Figure id="final" label="Final grades" value="{shift.grades.count(it => it.status == :final)}">
      if shift.now > closing { "of {class_size}" } else { "none before {clock(closing)}" }
    </Figure>
  </dl>
}

view Figure(label: Str, value: Str, children: view(), ...div) {
  <div ...>
    <dt>{label}</dt>
    <dd class="value">{value}</dd>
    <dd>children()</dd>
  </div>
}
