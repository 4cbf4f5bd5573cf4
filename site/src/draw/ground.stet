// The forest floor: soil, moss and dead leaves, with the nest's earthworks on top.
import gpu
import graphics { RenderPass }
import math { tau }
import shading { Quad, Rgb, Rgba, Vec2, direction, noise, random, rgb, sin, smoothstep, vec2 }
import ../rules/outline { Outline, leaf_length }
import ../world/field
import ../world/land
import ../world/trails { Trails }
import ./shapes { lumps }
import ./sky { Sky }

pub fn draw(edit pass: RenderPass, trails: Trails, sky: Sky) {
  pass.fill(pixel => soil(pixel.position_2d()))
  pass.draw_quads(
    gpu.Buffer.filled_by(2600, k => Litter.new(k)),
    :alpha,
    litter => litter.quad(),
    (pixel, litter) => litter.color_at(pixel.position_2d(), sky),
  )

  wear = gpu.Buffer.of(trails.wear.cells)
  pass.fill_with_alpha(:alpha, pixel => bare_earth(wear.items(), pixel.position_2d(), sky))
  pass.fill_with_alpha(:alpha, pixel => earthworks(pixel.position_2d(), sky))
}

// The light and shade on crumbs of earth, which averages 1.
pub fn crumbs(at: Vec2, sky: Sky) -> F32 {
  1 + (lumps(at * 1.1) - lumps((at - sky.shadow * 0.25) * 1.1)) * 1.1
}

fn mossiness(at: Vec2) -> F32 { smoothstep(0.47, 0.62, lumps(at * 0.036 + vec2(7.3, 2.1))) }

fn soil(at: Vec2) -> Rgb {
  grain = lumps(at * 1.3)
  earth = rgb(0.022, 0.017, 0.012).mix(rgb(0.05, 0.034, 0.02), grain)
  moss = rgb(0.008, 0.022, 0.012).mix(rgb(0.036, 0.07, 0.02), grain * (0.4 + noise(at * 0.2)))
  tuft = smoothstep(-0.08, 0.08, mossiness(at) * 0.75 - 0.85 + grain * 0.6 + noise(at * 0.4) * 0.3)
  earth.mix(moss, tuft)
}

// The ants sweep their trails clean, down to the pale earth.
fn bare_earth(wear: [F32], at: Vec2, sky: Sky) -> Rgba {
  worn = field.sample(wear, at + vec2(noise(at * 0.5), noise(at * 0.5 + 17)) * 1.4 - 0.7)
  if worn < 0.01 { return shading.transparent }

  earth = rgb(0.12, 0.075, 0.04).mix(rgb(0.27, 0.185, 0.1), smoothstep(0.1, 0.7, worn))
  (earth * crumbs(at, sky)).with_alpha(smoothstep(0.01, 0.22, worn * (0.4 + lumps(at) * 1.2)))
}

// ## Dead leaves

data Litter { stalk: Vec2, heading: Vec2, scale: F32, color: Rgb }

// They're strewn well past the land's edges, for windows of another shape, and thinly on the moss.
fn Litter.new(k: Int) -> Litter {
  seed = k *% 8
  stalk = (vec2(random(seed), random(seed +% 1)) * 1.7 - 0.35) * land.size
  is_shown = mossiness(stalk) * 0.85 < random(seed +% 2)
  color = rgb(0.085, 0.042, 0.018).mix(rgb(0.045, 0.047, 0.02), random(seed +% 3))
  Litter {
    stalk,
    heading: direction(random(seed +% 4) * tau),
    scale: if is_shown { 0.35 + random(seed +% 5).powi(2) * 0.7 } else { 0 },
    color: color * (0.5 + random(seed +% 6) * 0.65),
  }
}

fn Litter.quad(self) -> Quad {
  half = @heading * (@scale * leaf_length / 2)
  Quad { center: @stalk + half, across: half * 1.15, down: half.perpendicular() * 0.65 }
}

fn Litter.color_at(self, at: Vec2, sky: Sky) -> Rgba {
  on_leaf = (at - @stalk).rotate(vec2(@heading.x, -@heading.y)) / @scale
  curled = on_leaf + vec2(0, sin(on_leaf.x * 0.5 + @stalk.x) * 0.3)
  depth = Outline { width: 1.85, skew: 0.2, roundness: 0.1 }.depth(curled)
  veins = smoothstep(0.14, 0.03, curled.y.abs())
    + smoothstep(0.85, 1, sin((curled.x - curled.y.abs()) * 5)) * 0.5
  fold = 1 + curled.y * @heading.x * -0.14
  cover = sky.cover(depth * @scale)
  color = @color * (fold * (0.75 + noise(at * 1.4) * 0.5 + veins * 0.35))
  (color * cover).with_alpha(max(cover, smoothstep(-0.55, 0.1, depth) * 0.5))
}

// ## The nest

const clay = rgb(0.33, 0.14, 0.055)

// The chamber's floor, its wall, and the apron of dug earth round that.
fn earthworks(at: Vec2, sky: Sky) -> Rgba {
  if (at - land.nest).length() > land.wall_radius + 11 { return shading.transparent }

  ragged = at + vec2(noise(at * 0.45), noise(at * 0.45 + 31)) * 1.2 - 0.6
  from_nest = (ragged - land.nest).length()
  apron = smoothstep(land.wall_radius + 7, land.wall_radius, from_nest + lumps(at * 0.7) * 5 - 2.5)
  indoors = smoothstep(land.wall_radius, land.chamber_radius - 1, from_nest)
  floor = (clay * 0.55).mix(rgb(0.04, 0.02, 0.012), indoors)
  shade = 1 - smoothstep(-1.4, 0.4, land.depth_in_wall(ragged - sky.shadow * 1.3)) * 0.6

  depth = land.depth_in_wall(ragged)
  slope = depth - land.depth_in_wall(ragged - sky.shadow)
  wall = clay * (0.72 + smoothstep(0, 2, depth) * 0.4 - slope * 0.45)
  ((floor * shade).mix(wall, smoothstep(-0.25, 0.25, depth)) * crumbs(at, sky)).with_alpha(apron)
}
