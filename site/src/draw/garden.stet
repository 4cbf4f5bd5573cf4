// The patches of fungus, and the refuse heap where their remains end up.
import gpu
import graphics { RenderPass }
import shading { Quad, Rgb, Rgba, Vec2, black, floor, noise, rgb, smoothstep, sqrt, vec2 }
import ../rules/harvest { patch_count }
import ../rules/veil
import ../world/habitat { Habitat }
import ../world/land
import ./ground { crumbs }
import ./shapes { lumps }
import ./sky { Sky }

// `sickness` runs from 0 to 1.
data Comb { at: Vec2, radius: F32, sickness: F32 }

pub fn draw(edit pass: RenderPass, habitat: Habitat, sky: Sky) {
  looks = habitat.looks.map(look => veil.lift(look))
  combs = List.filled_by(patch_count, patch => Comb {
    at: land.patch_center(patch),
    radius: land.patch_radius * (0.42 + looks[patch].bulk * 0.56),
    sickness: looks[patch].sickness,
  })

  pass.draw_quads(
    gpu.Buffer.of(combs),
    :premultiplied,
    comb => Quad.square(comb.at, comb.radius + 2.2),
    (pixel, comb) => comb.color_at(pixel.position_2d(), sky),
  )
  pass.draw_quads(
    gpu.Buffer.of([land.heap]),
    :alpha,
    center => Quad.square(center, land.heap_radius + 5),
    (pixel, center) => heap_color(pixel.position_2d(), center, sky),
  )
}

fn Comb.depth(self, at: Vec2) -> F32 { @radius - (at - @at).length() + lumps(at * 0.7) * 1.8 - 0.9 }

// A healthy comb is a white sponge. Mold takes a sick one in spreading blotches.
fn Comb.color_at(self, at: Vec2, sky: Sky) -> Rgba {
  depth = @depth(at)
  shadow = smoothstep(-1.1, 0.3, depth) * 0.6
  dome = 1 - (at - @at).dot(sky.shadow) / @radius * 0.3
  pore = distance_to_pore(at)
  lit_side = (distance_to_pore(at - sky.shadow * 0.12) - pore) * -1.1
  hollow = smoothstep(0.42, 0.12, pore)
  sponge = rgb(1, 0.95, 0.8).mix(rgb(0.3, 0.22, 0.14), hollow * 0.8)

  blight = smoothstep(0, 0.3, sqrt(@sickness) * 0.85 - lumps(at * 0.6 + 9))
  mold = rgb(0.42, 0.4, 0.05).mix(rgb(0.03, 0.085, 0.06), smoothstep(0.5, 1, blight))
  color = sponge.mix(sponge * rgb(0.8, 0.66, 0.3), @sickness).mix(mold * (1.4 - hollow), blight)
  light = (dome + lit_side) * (0.55 + smoothstep(0, 1.5, depth) * 0.45)
  black.with_alpha(shadow).mix((color * light).opaque(), sky.cover(depth))
}

// There's one pore somewhere in each square of a grid.
fn distance_to_pore(at: Vec2) -> F32 {
  point = at.rotate(vec2(0.85, 0.4))
  var nearest: F32 = 1
  for k in 0..4 {
    corner = (point - 0.5).map(floor) + vec2(F32(k & 1), F32(k >> 1))
    pore = corner + 0.15 + vec2(noise(corner * 7), noise(corner * 7 + 50)) * 0.7
    nearest = min(nearest, (point - pore).length() + noise(corner * 3 + 90) * 0.25)
  }

  nearest
}

fn heap_color(at: Vec2, center: Vec2, sky: Sky) -> Rgba {
  depth = land.heap_radius + 1 - (at - center).length() + lumps(at * 0.5) * 4 - 2
  slope = 1 - (at - center).dot(sky.shadow) / land.heap_radius * 0.6
  compost = rgb(0.025, 0.013, 0.008).mix(rgb(0.11, 0.055, 0.022), lumps(at * 1.6))
  color = compost * (slope * crumbs(at, sky) * smoothstep(-0.6, 0.8, depth))
  color.with_alpha(smoothstep(-2, 0.3, depth))
}
