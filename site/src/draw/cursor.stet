// A dashed ring round whatever a tap would act on, and a solid one round the ant that's being
// followed.
import gpu
import graphics { RenderPass }
import shading { Quad, Rgb, Rgba, Vec2, rgb, sin, smoothstep }
import ../rules/harvest { AntId }
import ../viewer/session { Intent }
import ../world/bush { bush_radius }
import ../world/land
import ../world/trails { stone_radius }
import ../world/world { World }
import ./ants
import ./sky { Sky }

data Ring { at: Vec2, radius: F32, color: Rgb = rgb(0.9, 0.85, 0.7), is_solid: Bool = false }

pub fn draw(edit pass: RenderPass, intent: Intent, followed: AntId?, world: World, sky: Sky) {
  pass.draw_quads(
    gpu.Buffer.of(rings(intent, followed, world, sky)),
    :alpha,
    ring => Quad.square(ring.at, ring.radius + 1),
    (pixel, ring) => ring.color_at(pixel.position_2d(), sky),
  )
}

// Her own ring is the smaller, so both show when the pointer is on her.
fn rings(intent: Intent, followed: AntId?, world: World, sky: Sky) -> List<Ring> {
  hers = followed.map(id => Ring {
    at: ants.place_of(world.ants[id], sky),
    radius: 2.1,
    color: rgb(1, 1, 1),
    is_solid: true,
  })

  [ring_for(intent, world, sky), hers].filter_map(ring => ring)
}

fn ring_for(intent: Intent, world: World, sky: Sky) -> Ring? {
  habitat = world.habitat
  match intent {
    :plant(species, at) => Ring { at, radius: bush_radius - 1, color: species.color() }
    :spoil(id) | :cure(id) | :uproot(id) | :accuse(id) | :inspect_bush(id, _) => Ring {
      at: (try habitat.bushes.get(id)).at,
      radius: bush_radius + 1,
    }
    :add_stone(at) => Ring { at, radius: stone_radius }
    :remove_stone(index) => Ring { at: try habitat.stones.get(index), radius: stone_radius + 0.8 }
    :follow(id) => Ring { at: ants.place_of(world.ants[id], sky), radius: 2.8 }
    :inspect_patch(patch) => Ring { at: land.patch_center(patch), radius: land.patch_radius + 1.4 }
    :blocked(_) | :nothing => none
  }
}

fn Ring.color_at(self, at: Vec2, sky: Sky) -> Rgba {
  offset = at - @at
  distance = (offset.length() - @radius).abs()
  line = sky.cover(sky.pixel * 1.1 - distance)

  // A dark edge keeps it in sight over the white fungus.
  if @is_solid {
    return (@color * line).with_alpha(sky.cover(sky.pixel * 2.2 - distance))
  }

  if line == 0 { return shading.transparent }

  dashes = smoothstep(-0.5, -0.2, sin(offset.y.atan2(offset.x) * 24 - sky.seconds * 3))
  @color.with_alpha(line * dashes * 0.85)
}
