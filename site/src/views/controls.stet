// The assistant's say in how the machines are shared.
import ../rules/assignment { everyone }
import ../rules/flooding { flood_size, flood_window }
import ../rules/queue { RerunShare, machine_count }
import ../rules/turns { hold_length }
import ../shift
import ./switch { Switch }
import ./wording { span }

pub view Controls() {
  live policy = shift.night.grader.policy

  <section class="panel controls">
    <h2>"Your controls"</h2>
    <Switch label="Fair turns" is_on={@policy.is_fair} on.flip={shift.decide(:take_turns(value))}>
      if @policy.is_fair {
        "After a run, a student goes to the back of the line."
      } else {
        "First come, first served, however much one sends."
      }
    </Switch>
    <Switch
      label="Skip superseded attempts"
      is_on={@policy.skips_superseded}
      on.flip={shift.decide(:skip_superseded(value))}
    >
      "A student's last on-time attempt is never skipped."
    </Switch>
    <Switch
      label="Reuse results"
      is_on={@policy.reuses_results}
      on.flip={shift.decide(:reuse_results(value))}
    >
      "Code that's sent again needs no machine."
    </Switch>
    <Limits/>
    <RerunSlider share={@policy.rerun_share}/>
  </section>
}

view Limits() {
  live limited = everyone.filter(student => shift.night.grader.policy.is_limited[student])

  <div class="control">
    <span>
      <b id="flooding">"{shift.flooders.size} flooding the queue"</b>
      <small>"That's {flood_size} or more attempts in {span(flood_window)}."</small>
    </span>
    <button
      class="small"
      disabled={shift.flooders.is_empty()}
      on.click={shift.decide(:limit(shift.flooders, true))}
    >
      "Limit them"
    </button>
  </div>
  <div class="control">
    <span>
      <b id="limited">"{@limited.size} limited"</b>
      <small>"Held {span(hold_length)} after each turn, they ease off."</small>
    </span>
    <button
      class="small"
      disabled={@limited.is_empty()}
      on.click={shift.decide(:limit(@limited, false))}
    >
      "Lift limits"
    </button>
  </div>
}

view RerunSlider(share: RerunShare) {
  <label class="control">
    <span>
      <b>"Machines for regrades"</b>
      <small>"They go before new work on {share} of the {machine_count}."</small>
    </span>
    <input
      type="range"
      aria-label="Machines for regrades"
      min="0"
      max={machine_count - 1}
      value={share}
      on.input={shift.decide(:share_with_reruns(value))}
    />
  </label>
}
