// The page's state: the night, and the clock that moves it on.
import json { Json }
import storage
import widgets/toasts
import ./dialogs
import ./rules/assignment { everyone }
import ./rules/deadline { minute }
import ./rules/flooding { unlimited_flooders }
import ./rules/misled { find_misled }
import ./rules/plan { Plan }
import ./simulation/advice { discovery, disputed_test }
import ./simulation/night { Choice, Decision, Night, shift_start }

const first_seed = 5
const beat = 100ms

// How far Back and Forward move the clock.
pub const stride = 10 * minute

pub table Speed | label: Str | seconds_a_beat: Int {
  slow          | "10×"      | 1
  normal        | "60×"      | 6
  fast          | "300×"     | 30
}

// This is all that it takes to play the night back after a reload.
data Bookmark { seed: u32 = first_seed, decisions: List<Decision> = [], now: Int = shift_start }
Bookmark is Json

// Each tab has a night of its own, so two of them can't overwrite each other's.
live bookmark = storage.slot("night", Bookmark {}, area: :session)

pub var night = resume(@bookmark.value)
pub var unattended = Night.unattended(@bookmark.value.seed)
pub var is_playing = false
pub var speed = Speed.normal

pub live now = @night.now()
pub live plan = Plan.of(@night.grader)
pub live grades = everyone.map(student => @night.grader.grade(student))
pub live misled = find_misled(@night.grader)
pub live flooders = unlimited_flooders(@night.grader)

task keep_time {
  run while @is_playing and dialogs.subject is none

  loop {
    await sleep(beat)
    advance(@speed.seconds_a_beat)
  }
}

fn resume(from: Bookmark) -> Night {
  Night.replay(from.seed, from.decisions, max(shift_start, from.now))
}

fn save() {
  @bookmark.set(Bookmark { seed: @night.seed, decisions: @night.decisions, now: @now })
}

pub fn advance(seconds: Int) {
  passes_discovery = @now < discovery <= @now + seconds
  @night.run_until(@now + seconds)
  if @is_playing and passes_discovery and disputed_test(@night) is some(test) {
    @is_playing = false
    toasts.show("The clock has stopped, because students are disputing {test.name}.")
  }

  if @night.is_over() { @is_playing = false }
  save()
}

pub fn play_or_pause() { @is_playing = not @is_playing and not @night.is_over() }

pub fn set_speed(chosen: Speed) { @speed = chosen }

pub fn decide(choice: Choice) {
  if @night.decide(choice) { save() }
}

// Returns to an earlier time, with just the first `kept` decisions made.
pub fn go_back(to: Int, kept: Size) {
  @night = resume(Bookmark { seed: @night.seed, decisions: @night.decisions[..kept], now: to })
  @is_playing = false
  save()
}

pub fn start_over(seed: u32) {
  if seed != @night.seed { @unattended = Night.unattended(seed) }
  @night = resume(Bookmark { seed })
  @is_playing = false
  save()
}
