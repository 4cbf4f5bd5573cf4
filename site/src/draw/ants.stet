// The ants. Each is cut out of a quad, with x running from her tail to her jaws.
import gpu
import graphics { RenderPass }
import shading { Quad, Rgb, Rgba, Vec2, black, cos, rgb, saturate, sin, smoothstep, vec2 }
import ../rules/species { Species }
import ../rules/suspicion { Suspicions }
import ../world/ant { Ant }
import ../world/land
import ./shapes { distance_to_line }
import ./sky { Sky }

pub data Figure { at: Vec2, heading: Vec2, size: F32, stride: F32, color: Rgb, gaster: Rgb }

const rust = rgb(0.55, 0.115, 0.022)

pub fn place_of(ant: Ant, sky: Sky) -> Vec2 { ant.was_at.mix(ant.at, sky.between_ticks) }

// Her gaster takes on the color that she shuns most strongly.
pub fn figure_of(ant: Ant, suspicions: Suspicions, sky: Sky) -> Figure {
  color = rust * (0.8 + shading.random(ant.id) * 0.4)
  worst = Species.all.max_by(species => suspicions.strength(ant.id, species))
  Figure {
    at: place_of(ant, sky),
    heading: ant.heading,
    size: if ant.is_gardener() { 0.66 } else { 0.5 + ant.pace * 0.085 },
    stride: ant.stride * 3.4,
    color,
    gaster: if worst is some(species) and ant.shuns(species, suspicions) {
      species.color()
    } else {
      color
    },
  }
}

// She never leaves the middle of the garden, and plays no part in the rules.
pub fn queen(sky: Sky) -> Figure {
  heading = shading.direction(sin(sky.seconds * 0.1) * 0.8 - 1)
  Figure {
    at: land.nest,
    heading,
    size: 2.7,
    stride: sky.seconds * 0.7,
    color: rust * 0.8,
    gaster: rust * 0.8,
  }
}

pub fn draw(edit pass: RenderPass, figures: [Figure], sky: Sky) {
  pass.draw_quads(
    gpu.Buffer.of(figures),
    :premultiplied,
    figure => figure.quad(),
    (pixel, figure) => figure.color_at(pixel.position_2d(), sky),
  )
}

fn Figure.quad(self) -> Quad {
  forward = @heading * @size
  Quad { center: @at, across: forward * 1.75, down: forward.perpendicular() * 1.25 }
}

fn Figure.color_at(self, at: Vec2, sky: Sky) -> Rgba {
  unturn = vec2(@heading.x, -@heading.y)
  point = (at - @at).rotate(unturn) / @size
  toward_shadow = sky.shadow.rotate(unturn)

  body = depth_in_body(point)
  shadow = smoothstep(-0.28, 0.12, depth_in_body(point - toward_shadow * 0.3)) * 0.55
  limbs = sky.cover((0.045 - distance_to_limbs(point, @stride)) * @size) * 0.9

  // The side that faces the light is nearer to the edge in that direction.
  facing = saturate((body - depth_in_body(point - toward_shadow * 0.12)) * 6 + 0.5)
  gloss = smoothstep(0.1, 0.24, body) * facing.powi(3)
  shell = @color.mix(@gaster, smoothstep(-0.38, -0.55, point.x))
      * (0.3 + facing * 0.55 + body * 1.6)
    + rgb(0.5, 0.33, 0.2) * gloss
  black.with_alpha(shadow)
    .mix((@color * 0.3).opaque(), limbs)
    .mix(shell.opaque(), sky.cover(body * @size))
}

// She has a round gaster, a narrow thorax and a head with two lobes.
fn depth_in_body(point: Vec2) -> F32 {
  mirrored = vec2(point.x, point.y.abs())
  gaster = 0.33 - ((mirrored - vec2(-0.7, 0)) * vec2(0.8, 1)).length()
  thorax = 0.16 - distance_to_line(mirrored, vec2(-0.15, 0), vec2(0.2, 0))
  head = 0.22 - distance_to_line(mirrored, vec2(0.58, 0.1), vec2(0.74, 0.02))
  max(gaster, max(thorax, head))
}

// Three legs swing forward while the other three swing back.
fn distance_to_limbs(point: Vec2, stride: F32) -> F32 {
  mirrored = vec2(point.x, point.y.abs())
  swing = sin(stride) * shading.sign(point.y) * 0.24
  feel = cos(stride * 0.4 + shading.sign(point.y)) * 0.12
  front = distance_to_limb(mirrored, vec2(0.2, 0), vec2(0.42, 0.45), vec2(0.85 + swing, 0.72))
  middle = distance_to_limb(mirrored, vec2(0.05, 0), vec2(0.02, 0.52), vec2(-0.15 - swing, 1))
  hind = distance_to_limb(mirrored, vec2(-0.1, 0), vec2(-0.45, 0.5), vec2(-1.1 + swing, 0.85))
  antenna = distance_to_limb(mirrored, vec2(0.8, 0.08), vec2(1, 0.42), vec2(1.52, 0.36 + feel))
  min(min(front, middle), min(hind, antenna + 0.012))
}

fn distance_to_limb(point: Vec2, hip: Vec2, knee: Vec2, foot: Vec2) -> F32 {
  min(distance_to_line(point, hip, knee), distance_to_line(point, knee, foot) + 0.01)
}
