// Time passes in ticks. An hour of the ants' day takes ten of the viewer's seconds.

pub const ticks_per_second = 20
pub const ticks_per_hour = 10 * ticks_per_second
pub const tick_seconds: F32 = 1.0 / F32(ticks_per_second)

const ticks_per_day = 24 * ticks_per_hour

// The world begins at this hour of its first day.
const first_hour = 4

pub fn hour_of_day(now: Size) -> F32 {
  F32((now + first_hour * ticks_per_hour) % ticks_per_day) / F32(ticks_per_hour)
}

// Such as "Day 2, 06:40", to the last ten minutes.
pub fn time_of(now: Size) -> Text {
  minutes = (now + first_hour * ticks_per_hour) * 6 / ticks_per_hour * 10
  "Day {minutes / 1440 + 1}, {(minutes / 60 % 24).zero_pad(2)}:{(minutes % 60).zero_pad(2)}"
}

test time_of {
  0    => "Day 1, 04:00"
  1100 => "Day 1, 09:30"
  3999 => "Day 1, 23:50"
  4000 => "Day 2, 00:00"
}
