// The light that everything is seen by. Things are drawn in their own colors, and then lit
// together.
import math { tau }
import shading { Rgb, Vec2, direction, noise, rgb, saturate, sin, smoothstep, vec2 }
import ../rules/clock { tick_seconds }
import ../world/land

// `pixel` and `view_height` are the sizes of one pixel and of the picture, in the land's units.
// `night` runs from 0 to 1, and `shadow` is where the shadow falls of something that's one unit
// above the ground. While `shows_harm` is true, the viewer sees spots on harmful leaves.
pub data Sky {
  seconds: F32,
  between_ticks: F32,
  pixel: F32,
  view_height: F32,
  night: F32,
  sunlight: Rgb,
  shadow: Vec2,
  shows_harm: Bool,
}

// A frame shows a moment that's `between_ticks` of the way from the last tick but one to the last.
pub fn Sky.new(
  now: Size,
  between_ticks: F32,
  view_height: F32,
  rows: Int,
  shows_harm: Bool,
) -> Sky {
  seconds = (F32(now) + between_ticks) * tick_seconds
  sun = direction((clock.hour_of_day(now) - 6) / 24 * tau)
  night = smoothstep(-0.15, -0.55, sun.y)
  low_sun = rgb(1.3, 0.86, 0.6).mix(rgb(1.2, 1.13, 0.96), smoothstep(0, 0.6, sun.y))
  sunlight = low_sun.mix(rgb(0.5, 0.56, 0.98), night)
  Sky {
    seconds,
    between_ticks,
    pixel: view_height / F32(rows),
    view_height,
    night,
    sunlight,
    shadow: vec2(-sun.x * 0.55, 0.6),
    shows_harm,
  }
}

// How much of a pixel is covered by a shape that it's this deep inside.
pub fn Sky.cover(self, depth: F32) -> F32 { saturate(depth / @pixel + 0.5) }

pub fn Sky.light_at(self, at: Vec2) -> Rgb {
  // Sunlight comes through gaps in a canopy that sways out of sight.
  sway = vec2(sin(@seconds * 0.31 + at.y * 0.04), sin(@seconds * 0.23 + at.x * 0.05)) * 1.6
  gaps = noise((at + sway) * 0.045 + @seconds * 0.004) * 0.62
    + noise((at - sway).rotate(vec2(0.13, 0.09))) * 0.38
  dapple = smoothstep(0.46, 0.66, gaps)
  outdoors = @sunlight * rgb(0.72, 0.8, 0.86).mix(rgb(1.32, 1.22, 1.02), dapple)

  // The garden keeps a steady light of its own, so that it can be watched all night.
  from_nest = (at - land.nest).length()
  indoors = smoothstep(land.wall_radius + 2 + @night * 9, land.chamber_radius - 3, from_nest)
  past_edge = ((at - land.size / 2).abs() - land.size / 2 + 14).max(Vec2.zero()).length()
  outdoors.mix(rgb(1.05, 0.98, 0.86), indoors) * (1 - smoothstep(0, 42, past_edge) * 0.72)
}
