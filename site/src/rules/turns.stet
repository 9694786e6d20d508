// The record of whose new attempts were given a machine, and when. Fair turns and holds both go by
// it.
import ./assignment { Student, class_size }
import ./deadline { minute }

// How long a limited student is held after each turn.
pub const hold_length = 15 * minute

// When a student's new attempt was last given a machine.
pub data Turn {
  at: Int = 0,

  // This orders the turns that fall in one second. It's 0 for someone who has had none.
  number: Int = 0,

  // Whether a limit has held the student since. This stays set once the hold has run its course,
  // because their place in line counts from its end.
  has_hold: Bool = false,
}

pub fn Turn.hold_end(self) -> Int? {
  if @has_hold { @at + hold_length } else { none }
}

pub fn Turn.is_holding(self, now: Int) -> Bool {
  claim result == (@has_hold and now < @at + 900)

  @hold_end() is some(end) and now < end
}

// Each student's last turn. The grader keeps one of these, and the plan plays a copy forward.
pub type Turns { pub readonly last: [Turn; class_size] = [Turn {}; class_size], count: Int = 0 }
  claim @count >= 0

pub fn Turns.new() -> Turns { Turns {} }

// Each turn that a limited student takes starts a hold.
pub fn Turns.record(edit self, student: Student, at: Int, is_limited: Bool) {
  @count += 1
  @last[student] = Turn { at, number: @count, has_hold: is_limited }
}

// A limit that comes too late to hold a student leaves their place alone. If it moved them back,
// someone else could get two turns while they waited.
pub fn Turns.set_limit(edit self, student: Student, is_limited: Bool, now: Int) {
  edit turn = @last[student]
  is_recent = turn.number > 0 and now < turn.at + hold_length
  turn.has_hold = is_limited and (turn.has_hold or is_recent)
}
