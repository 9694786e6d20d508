// The page's state: the night, and the clock that moves it on.
import ./dialogs
import ./rules/assignment { everyone }
import ./rules/flooding { unlimited_flooders }
import ./rules/misled { find_misled }
import ./rules/plan { Plan }
import ./simulation/night { Choice, Night, shift_start }

const first_seed = 5
const beat = 100ms

pub table Speed | label: Str | seconds_a_beat: Int {
  slow          | "10×"      | 1
  normal        | "60×"      | 6
  fast          | "300×"     | 30
}

pub var night = Night.replay(first_seed, [], shift_start)
pub var unattended = Night.unattended(first_seed)
pub var is_playing = false
pub var speed = Speed.normal

pub live now = @night.now()
pub live plan = Plan.of(@night.grader)
pub live grades = everyone.map(student => @night.grader.grade(student))
pub live misled = find_misled(@night.grader)
pub live flooders = unlimited_flooders(@night.grader)

task keep_time {
  run while @is_playing and dialogs.subject is none

  loop {
    await sleep(beat)
    advance(@speed.seconds_a_beat)
  }
}

pub fn advance(seconds: Int) {
  @night.run_until(@now + seconds)
  if @night.is_over() { @is_playing = false }
}

pub fn play_or_pause() { @is_playing = not @is_playing and not @night.is_over() }

pub fn set_speed(chosen: Speed) { @speed = chosen }

pub fn decide(choice: Choice) { _ = @night.decide(choice) }
