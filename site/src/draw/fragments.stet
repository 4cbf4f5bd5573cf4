// How a fragment looks in each of the places that it can be.
import shading { Vec2, direction, mix, rgb, sin, smoothstep, vec2 }
import ../rules/clock { tick_seconds }
import ../rules/fungus
import ../rules/harvest { Fragment, Harvest, Lying, patch_count }
import ../rules/outline { outline_of, piece_reach }
import ../rules/sap
import ../world/ant { Ant }
import ../world/habitat { rotting_time }
import ../world/land
import ./ants { place_of }
import ./leaves { Blade }
import ./sky { Sky }

// The garden chews a fragment to a pellet of pulp, which is this much smaller across.
const pulp_scale: F32 = 0.6

const withered = rgb(0.27, 0.14, 0.05)

pub fn held(ants: [Ant], harvest: Harvest, sky: Sky) -> List<Blade> {
  ants.filter_map(ant => carried(try harvest.load(ant.id), ant, sky))
}

pub fn lying(harvest: Harvest, sky: Sky) -> List<Blade> {
  var blades = harvest.pile(:heap).items.map(item => discarded(item, sky))
  for patch in 0..patch_count {
    for item in harvest.pile(:patch(patch)).items { blades.push(planted(item, sky)) }
  }

  blades + harvest.pile(:ground).items.map(item => dropped(item, sky))
}

// A fragment has the very size and shape of the gap that it left, and browns as it ages.
fn blade_of(fragment: Fragment, at: Vec2, angle: F32, sky: Sky) -> Blade {
  age = sky.seconds - F32(fragment.cut_on) * tick_seconds
  Blade {
    outline: outline_of(fragment.species),
    piece: u32(fragment.piece),
    is_cut_off: true,
    middle: outline.piece_center(fragment.species, fragment.piece),
    reach: vec2(piece_reach, piece_reach),
    at,
    heading: direction(angle),
    height: 0.2,
    is_spotted: sky.shows_harm and sap.is_harmful(fragment.sap),
    color: (fragment.species.color() * 1.1).mix(withered, smoothstep(35, 70, age) * 0.95),
  }
}

fn seconds_lain(item: Lying, sky: Sky) -> F32 { sky.seconds - F32(item.spot.since) * tick_seconds }

// It's held overhead like a sail, and rocks as she walks.
fn carried(fragment: Fragment, ant: Ant, sky: Sky) -> Blade {
  lifted = smoothstep(0, 0.4, sky.seconds - F32(fragment.cut_on) * tick_seconds)
  at = place_of(ant, sky) + (ant.jaws() - ant.at) * lifted
  angle = ant.angle() + ant.load_angle + sin(ant.stride * 1.3) * 0.16 * lifted
  scale = if ant.task is :hauling | :dumping { pulp_scale } else { 1 }
  Blade { ..blade_of(fragment, at, angle, sky), height: 0.75, scale }
}

fn dropped(item: Lying, sky: Sky) -> Blade {
  blade = blade_of(item.fragment, item.spot.at, item.spot.angle, sky)
  life = F32(rotting_time) * tick_seconds
  opacity = smoothstep(life, life - 8, seconds_lain(item, sky))
  Blade { ..blade, color: blade.color * 0.7, opacity }
}

// The fungus grows over a fragment in the garden, which shows again as a husk once it's spent.
fn planted(item: Lying, sky: Sky) -> Blade {
  (lain, spent) = (seconds_lain(item, sky), F32(fungus.digestion) * tick_seconds)
  Blade {
    ..blade_of(item.fragment, item.spot.at, item.spot.angle, sky),
    scale: mix(1, pulp_scale * 0.8, smoothstep(0, 5, lain)),
    opacity: max(smoothstep(spent * 0.7, spent * 0.15, lain), smoothstep(spent - 2, spent, lain)),
  }
}

fn discarded(item: Lying, sky: Sky) -> Blade {
  blade = dropped(item, sky)

  // The top of the heap catches the light.
  offset = (item.spot.at - land.heap) / land.heap_radius
  light = 1.5 - offset.length() * 0.9 - offset.dot(sky.shadow) * 0.8
  Blade { ..blade, scale: pulp_scale, height: 0.5, color: blade.color * max(light, 0.2) }
}
