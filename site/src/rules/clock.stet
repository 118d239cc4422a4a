// The simulated clock. A shift runs from Monday morning to Tuesday morning.

// Minutes since Monday began.
pub type Minute = Int

pub const hour = 60
pub const day = 24 * hour
pub const tick = 5

pub const shift_start: Minute = 8 * hour
pub const evening: Minute = 18 * hour
pub const last_call: Minute = 20 * hour
pub const night_start: Minute = 21 * hour
pub const night_end: Minute = day + 6 * hour
pub const planned_arrive: Minute = day + 7 * hour
pub const shift_end: Minute = day + 10 * hour

pub fn is_night(now: Minute) -> Bool { night_start <= now < night_end }

// How far through the shift this time is, from 0 to 1.
pub fn share_of_shift(at: Minute) -> F64 { F64(at - shift_start) / F64(shift_end - shift_start) }

pub fn weekday(at: Minute) -> Str {
  if at < day { "Monday" } else { "Tuesday" }
}

pub fn time_of_day(at: Minute) -> Text {
  "{(at % day / hour).zero_pad(2)}:{(at % hour).zero_pad(2)}"
}

pub fn day_and_time(at: Minute) -> Text { "{weekday(at).first_bytes(3)} {time_of_day(at)}" }

pub fn span(minutes: Int) -> Text {
  if minutes < hour { return "{minutes} min" }
  if minutes % hour == 0 { return "{minutes / hour} h" }
  "{minutes / hour} h {minutes % hour} min"
}

expect day_and_time(day - 5) == "Mon 23:55" and day_and_time(day) == "Tue 00:00"
expect [0, 55, 60, 245].map(span) == ["0 min", "55 min", "1 h", "4 h 5 min"]
