// Times of day, counted in minutes from the midnight before the wedding.
import time

// A wedding runs late into the night, so its day goes from 4 am to 4 am.
pub const dawn = 4 * 60
pub const last_minute = dawn + 24 * 60 - 1

pub type Minute = Int where dawn <= it <= last_minute

// The minute at which a clock reads `reading`. The small hours belong to the night after.
pub fn from_reading(reading: time.TimeOfDay) -> Minute {
  minute = Int(reading.hour) * 60 + reading.minute
  if minute < dawn { minute + 24 * 60 } else { minute }
}

pub fn reading(minute: Int) -> time.TimeOfDay {
  time.TimeOfDay.from_ms_since_midnight(minute.floor_mod(24 * 60) * 60_000)
}

fn half_of_day(minute: Int) -> Str {
  if minute.floor_mod(24 * 60) < 12 * 60 { "am" } else { "pm" }
}

fn hour_on_dial(minute: Int) -> Int { (minute.floor_div(60) - 1).floor_mod(12) + 1 }

// As in "3:05".
pub fn digits(minute: Int) -> Text { "{hour_on_dial(minute)}:{minute.floor_mod(60).zero_pad(2)}" }

// As in "3:05 pm".
pub fn show(minute: Int) -> Text { "{digits(minute)} {half_of_day(minute)}" }

// As in "3 pm".
pub fn show_hour(minute: Int) -> Text { "{hour_on_dial(minute)} {half_of_day(minute)}" }

// As in "3:05–3:40 pm". The start keeps its am or pm if a noon or a midnight comes between them.
pub fn show_range(start: Int, end: Int) -> Text {
  is_same_half = start.floor_div(12 * 60) == end.floor_div(12 * 60)
  first = if is_same_half { digits(start) } else { show(start) }
  "{first}–{show(end)}"
}

// As in "45 min", "2 h" or "1 h 15 min".
pub fn show_length(minutes: Int) -> Text {
  if minutes < 60 { return "{minutes} min" }
  if minutes % 60 == 0 { "{minutes / 60} h" } else { "{minutes / 60} h {minutes % 60} min" }
}
