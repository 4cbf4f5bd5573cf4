// Time passes in ticks. An hour of the ants' day takes ten of the viewer's seconds.

pub const ticks_per_second = 20
pub const ticks_per_hour = 10 * ticks_per_second
pub const tick_seconds: F32 = 1.0 / F32(ticks_per_second)

const ticks_per_day = 24 * ticks_per_hour

// The world begins at this hour of its first day.
const first_hour = 4

pub fn hour_of_day(now: Size) -> F32 {
  F32((now + first_hour * ticks_per_hour) % ticks_per_day) / F32(ticks_per_hour)
}
