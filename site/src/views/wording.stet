// Times, as people say them.
import ../rules/deadline { closing, hour, midnight, minute }

const opening_hour = 20

fn hour_of_day(at: Int) -> Int { (opening_hour + at / hour) % 24 }

fn half_of_day(at: Int) -> Str {
  if hour_of_day(at) < 12 { "am" } else { "pm" }
}

fn hour_on_dial(at: Int) -> Int { (hour_of_day(at) + 11) % 12 + 1 }

fn hour_and_minute(at: Int) -> Text { "{hour_on_dial(at)}:{(at % hour / minute).zero_pad(2)}" }

pub fn clock_hour(at: Int) -> Text { "{hour_on_dial(at)} {half_of_day(at)}" }

pub fn clock(at: Int) -> Text { "{hour_and_minute(at)} {half_of_day(at)}" }

pub fn exact_clock(at: Int) -> Text {
  "{hour_and_minute(at)}:{(at % minute).zero_pad(2)} {half_of_day(at)}"
}

// From a minute up, this is to the nearest minute.
pub fn span(seconds: Int) -> Text {
  if seconds < minute { return "{seconds} s" }
  minutes = (seconds + 30) / minute
  if minutes < 60 { return "{minutes} min" }
  if minutes % 60 == 0 { "{minutes / 60} h" } else { "{minutes / 60} h {minutes % 60} min" }
}

pub fn countdown(now: Int) -> Text {
  if now <= midnight { return "{span(midnight - now)} to the deadline" }
  if now <= closing { return "Late work closes in {span(closing - now)}" }
  "Submissions are closed"
}

test exact_clock {
  0      => "8:00:00 pm"
  14_399 => "11:59:59 pm"
  14_400 => "12:00:00 am"
  18_065 => "1:01:05 am"
}

test span {
  59   => "59 s"
  89   => "1 min"
  90   => "2 min"
  3590 => "1 h"
  3900 => "1 h 5 min"
}

test countdown {
  14_400 => "0 s to the deadline"
  14_401 => "Late work closes in 30 min"
  16_201 => "Submissions are closed"
}
