// The market's evening runs from 18:00 to midnight, in ticks of ten minutes.

pub const ticks_per_hour = 6
pub const midnight = 36

const first_hour = 18
const minutes_per_tick = 10

pub type Tick = Int where 0 <= it <= midnight

pub fn tick_at(hour: Int, minute: Int = 0) -> Tick {
  (hour - first_hour) * ticks_per_hour + minute / minutes_per_tick
}

pub fn time_text(tick: Tick) -> Text {
  minute = tick % ticks_per_hour * minutes_per_tick
  "{first_hour + tick / ticks_per_hour}:{minute.zero_pad(2)}"
}

expect time_text(0) == "18:00" and time_text(midnight) == "24:00"
expect tick_at(19, 30) == 9 and time_text(9) == "19:30"
