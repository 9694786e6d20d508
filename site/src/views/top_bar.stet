import icons { Icon }
import ../rules/deadline { midnight, minute }
import ../shift { Speed }
import ../simulation/night { shift_start }
import ./decisions { step_back }
import ./wording { clock, countdown }
import ../dialogs

pub view TopBar() {
  <header class="top-bar">
    <hgroup>
      <h1><Icon name={icons.moon_star}/>"Deadline Night"</h1>
      <p>"CS 101 · Assignment 4 · due at midnight"</p>
    </hgroup>
    <div class="time" class.urgent={midnight - 15 * minute <= shift.now <= midnight}>
      <strong id="clock">{clock(shift.now)}</strong>
      <span id="countdown">{countdown(shift.now)}</span>
    </div>
    <Transport/>
  </header>
}

view Transport() {
  live is_over = shift.night.is_over()

  <div class="transport">
    <button
      class="icon"
      aria-label="Back 10 minutes"
      data-tip="Back 10 minutes"
      disabled={shift.now == shift_start}
      on.click={step_back()}
    >
      <Icon name={icons.rewind}/>
    </button>
    <button class="primary play" disabled={@is_over} on.click={shift.play_or_pause()}>
      <Icon name={if shift.is_playing { icons.pause } else { icons.play }}/>
      if shift.is_playing { "Pause" } else { "Play" }
    </button>
    <button
      class="icon"
      aria-label="Forward 10 minutes"
      data-tip="Forward 10 minutes"
      disabled={@is_over}
      on.click={shift.advance(shift.stride)}
    >
      <Icon name={icons.fast_forward}/>
    </button>
    <div class="segmented" role="group" aria-label="Speed">
      for speed in Speed.all {
        <button aria-pressed={speed == shift.speed} on.click={shift.set_speed(speed)}>
          {speed.label}
        </button>
      }
    </div>
    <button
      class="icon ghost"
      aria-label="How it works"
      data-tip="How it works"
      on.click={dialogs.open(:help)}
    >
      <Icon name={icons.info}/>
    </button>
  </div>
}
