// The night's timetable. A time is a number of seconds since submissions opened, at 8 pm.
//
// Code uses these constants. Claims and spec functions, in every file, write the numbers out
// instead, so that a slip in a constant fails a proof: midnight is 14_400, closing is 16_200, and
// turns.stet's `hold_length` is 900.

pub const minute = 60
pub const hour = 60 * minute
pub const midnight = 4 * hour

// Late work is taken for half an hour.
pub const closing = midnight + 30 * minute

// This is given nothing but the time of submission, so the queue can have no say in it.
pub fn is_late(submitted_at: Int) -> Bool {
  claim result == (submitted_at > 14_400)

  submitted_at > midnight
}

expect not is_late(midnight) and is_late(midnight + 1)
