// Things that are only there to be looked at. The time alone says where each one is.
import gpu
import graphics { RenderPass }
import math { tau }
import shading {
  Quad, Rgba, Vec2, black, direction, exp, fract, noise, random, rgb, saturate, sin, smoothstep,
  sqrt, vec2,
}
import ../world/land
import ./sky { Sky }

// ## Ferns

const clump_count = 22
const fronds_per_clump = 9

data Frond { base: Vec2, heading: Vec2, length: F32, curl: F32, light: F32 }

pub fn draw_ferns(edit pass: RenderPass, sky: Sky) {
  pass.draw_quads(
    gpu.Buffer.filled_by(clump_count * fronds_per_clump, k => Frond.new(k, sky)),
    :premultiplied,
    frond => frond.quad(),
    (pixel, frond) => frond.color_at(pixel.position_2d(), sky),
  )
}

// The clumps stand round the edge of the land, and lean into the clearing.
fn Frond.new(k: Int, sky: Sky) -> Frond {
  clump = k / fronds_per_clump
  outward = direction((F32(clump) + random(clump) * 0.7) * tau / F32(clump_count))
  on_edge = outward / outward.max_abs_component() * (land.size / 2 + 7 + random(clump +% 50) * 9)
  Frond {
    base: land.size / 2 + on_edge,
    heading: direction(F32(k) * 2.4),
    length: 15 + random(k +% 100) * 10,
    curl: random(k +% 400) * 0.36 - 0.18 + sin(sky.seconds * 0.6 + F32(k)) * 0.015,
    light: 0.5 + F32(k % fronds_per_clump) / F32(fronds_per_clump) * 0.8,
  }
}

fn Frond.quad(self) -> Quad {
  half = @heading * (@length / 2)
  Quad { center: @base + half, across: half * 1.25, down: half.perpendicular() * 0.7 }
}

// A frond is a curved stem with a row of swept leaflets on each side.
fn Frond.depth(self, at: Vec2) -> F32 {
  point = (at - @base).rotate(vec2(@heading.x, -@heading.y)) / @length
  across = (point.y - @curl * point.x * point.x).abs()
  along = point.x - across * 0.35
  reach = sqrt(saturate(along * 5 - 0.4)) * (1 - along) * 0.21
  leaflet =
    (0.44 * sqrt(saturate(1 - across / max(reach, 0.001))) - (fract(along * 19) - 0.5).abs()) / 19
  stem = min(0.005 - across, min(point.x, 1 - point.x))
  max(min(leaflet, reach - across), stem) * @length
}

fn Frond.color_at(self, at: Vec2, sky: Sky) -> Rgba {
  depth = @depth(at)
  shadow = smoothstep(-0.9, 0.3, @depth(at - sky.shadow * 1.4)) * 0.55
  tip = (at - @base).length() / @length
  green = rgb(0.012, 0.06, 0.035).mix(rgb(0.07, 0.2, 0.06), tip) * (@light * (0.8 + max(depth, 0)))
  black.with_alpha(shadow).mix(green.opaque(), sky.cover(depth))
}

// ## Fireflies

data Firefly { at: Vec2, brightness: F32 }

pub fn draw_fireflies(edit pass: RenderPass, sky: Sky) {
  if sky.night == 0 { return }
  pass.draw_quads(
    gpu.Buffer.filled_by(70, k => Firefly.new(k, sky)),
    :add,
    fly => Quad.square(fly.at, 4),
    (pixel, fly) => fly.color_at(pixel.position_2d()),
  )
}

fn Firefly.new(k: Int, sky: Sky) -> Firefly {
  (phase, drift) = (F32(k) * 7.3, sky.seconds * 0.12)
  wander = vec2(noise(vec2(phase, drift)), noise(vec2(drift, phase + 3))) * 36 - 18
  at = vec2(random(k +% 900), random(k +% 1900)) * land.size + wander
  blink = smoothstep(0.1, 0.9, sin(sky.seconds * (0.7 + random(k) * 0.5) + phase))
  outdoors = smoothstep(land.wall_radius, land.wall_radius + 8, (at - land.nest).length())
  Firefly { at, brightness: blink * outdoors * sky.night }
}

fn Firefly.color_at(self, at: Vec2) -> Rgba {
  distance = (at - @at).length()
  glow = exp(distance * distance * -9) + smoothstep(4, 0, distance).powi(3) * 0.07
  rgb(0.95, 1, 0.45).with_alpha(saturate(glow) * @brightness)
}
