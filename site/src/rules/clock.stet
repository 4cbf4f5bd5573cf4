// Time passes in ticks. An hour of the ants' day takes ten of the viewer's seconds.

pub const ticks_per_second = 20
pub const ticks_per_hour = 10 * ticks_per_second
