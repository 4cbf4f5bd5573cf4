// Marks that show what the ants think. They're drawn over the lit scene, so they show at night too.
import gpu
import graphics { RenderPass }
import math { tau }
import shading { Quad, Rgb, Rgba, Vec2, fract, mix, noise, rgb, saturate, smoothstep, vec2 }
import ../rules/clock { tick_seconds }
import ../rules/harvest { patch_count }
import ../rules/species { Species }
import ../rules/suspicion { longest_memory, refuse_heap }
import ../world/ant { Ant }
import ../world/bush { bush_radius }
import ../world/habitat { Habitat }
import ../world/land
import ../world/world { World }
import ./ants
import ./sky { Sky }

// `amount` is how far round a gauge is filled, and how solid the other kinds are.
type Kind = refusal | gauge | fume | alarm
data Sign { kind: Kind, at: Vec2, radius: F32, color: Rgb, amount: F32 }

const refusal_seconds: F32 = 1.8
const ink = rgb(0.008, 0.006, 0.005)

pub fn draw(edit pass: RenderPass, world: World, sky: Sky) {
  signs = fumes(world, sky)
    + alarms(world.habitat, sky)
    + gauges(world)
    + world.ants.filter_map(ant => refusal(ant, sky))
  pass.draw_quads(
    gpu.Buffer.of(signs),
    :alpha,
    sign => Quad.square(sign.at, sign.radius + 1),
    (pixel, sign) => sign.color_at(pixel.position_2d(), sky),
  )
}

// An ant who has just turned against a color says no to it, and so the news can be seen to travel.
fn refusal(ant: Ant, sky: Sky) -> Sign? {
  objection = try ant.objection
  age = (sky.seconds - F32(objection.since) * tick_seconds) / refusal_seconds
  if age >= 1 { return none }

  Sign {
    kind: :refusal,
    at: ants.place_of(ant, sky) - vec2(0, 1.4 + age * 1.6),
    radius: min(1.35, sky.view_height * 0.014) * smoothstep(-0.06, 0.14, age),
    color: objection.species.color(),
    amount: smoothstep(1, 0.7, age),
  }
}

// A ring closes round each bush as more of the foragers shun its color.
fn gauges(world: World) -> List<Sign> {
  shunning = Species.all.map(species => F32(world.shunning(species)) / 100)
  world.habitat.bushes.map((_, bush) => Sign {
    kind: :gauge,
    at: bush.at,
    radius: bush_radius + 2.2,
    color: bush.species.color(),
    amount: shunning[Int(bush.species)],
  })
}

// Rings spread from a failing patch, in the color of its chief suspect.
fn alarms(habitat: Habitat, sky: Sky) -> List<Sign> {
  var signs = List<Sign>()
  for patch in 0..patch_count {
    bed = habitat.harvest.pile(:patch(patch)).items
    blame = habitat.fungi[patch].blame(bed, habitat.now) else continue
    suspect = Species.all.max_by(species => blame.share(species)) else continue
    if blame.share(suspect) == 0 { continue }
    for k in 0..2 {
      age = fract(sky.seconds * 0.45 + F32(k) / 2 + F32(patch) * 0.37)
      signs.push(Sign {
        kind: :alarm,
        at: land.patch_center(patch),
        radius: 3.4 + age * 4.5,
        color: suspect.color(),
        amount: smoothstep(0, 0.15, age) * (1 - age).powi(2),
      })
    }
  }

  signs
}

// The heap reeks of each color that it's been told of.
fn fumes(world: World, sky: Sky) -> List<Sign> {
  var signs = List<Sign>()
  for species in Species.all {
    strength = F32(world.habitat.suspicions.strength(refuse_heap, species)) / F32(longest_memory)
    if strength == 0 { continue }
    for k in 0..7 {
      seed = F32(Int(species) * 7 + k)
      age = fract(sky.seconds * 0.16 + F32(k) / 7 + F32(Int(species)) * 0.37)
      source = land.heap + shading.direction(seed * 2.4) * (land.heap_radius * 0.55)
      signs.push(Sign {
        kind: :fume,
        at: source + vec2(age * age * 3, age * -6),
        radius: 2.5 + age * 3.5,
        color: species.color(),
        amount: strength * age * (1 - age) * 2.2,
      })
    }
  }

  signs
}

fn Sign.color_at(self, at: Vec2, sky: Sky) -> Rgba {
  offset = at - @at
  match @kind {
    :refusal => @refusal_at(offset, sky)
    :gauge => @gauge_at(offset, sky)
    :alarm => @color.with_alpha(sky.cover(0.2 - (offset.length() - @radius).abs()) * @amount)
    :fume => {
      wisps = noise(at * 0.5 + vec2(0, sky.seconds * 0.6))
      @color.with_alpha(smoothstep(@radius, 0, offset.length()) * wisps * wisps * @amount)
    }
  }
}

// A dark disk, with a ring and a slash in the color that's refused.
fn Sign.refusal_at(self, offset: Vec2, sky: Sky) -> Rgba {
  ring = (offset.length() - @radius * 0.76).abs()
  slash = max((offset.x + offset.y).abs() * 0.707, offset.length() - @radius * 0.76)
  stroke = sky.cover(@radius * 0.13 - min(ring, slash))
  ink.mix(@color * 1.15, stroke).with_alpha(sky.cover(@radius - offset.length()) * @amount * 0.95)
}

fn Sign.gauge_at(self, offset: Vec2, sky: Sky) -> Rgba {
  cover = sky.cover(0.27 - (offset.length() - @radius).abs())
  if cover == 0 { return shading.transparent }

  // It fills clockwise from the top.
  turn = fract(offset.x.atan2(-offset.y) / tau)
  filled = sky.cover((@amount - turn) * tau * @radius)
  @color.with_alpha(cover * mix(0.06, 0.9, filled) * saturate(@amount * 20))
}
