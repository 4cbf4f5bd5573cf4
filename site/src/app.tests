import shading { vec2 }
import test_tabs
import ./world/ant { Ant }
import ./looking {
  brightness, is_fungus, is_rust, colors_at, look_after, looks_like, open_world, points_round,
}
import ./rules/species { Species }
import ./world/land
import ./world/world { World }

with test_tabs

// The page's world is the same as one that a test makes, so a test knows where everything is.
test "bushes, fragments, ants, trails and the garden are each drawn where they are" {
  set_time_limit(3m)
  (tab, world) = (open_world(), World.opening(1))
  habitat = world.habitat
  for _, bush in habitat.bushes {
    leaves =
      bush.sprigs.filter(sprig => sprig.growth >= 1).map(sprig => sprig.place_of(vec2(2, 0.4)))
    expect colors_at(tab, leaves[..6]).count(color => looks_like(color, bush.species)) >= 3
  }

  for species in Species.all {
    carriers = world.ants.filter(
      ant => is_on_trail(ant, world) and habitat.harvest.load(ant.id)?.species == species
    )

    // Later ants' loads are drawn over earlier ones'.
    loads = colors_at(tab, carriers.reversed()[..10].map(ant => ant.jaws()))
    expect loads.count(color => looks_like(color, species)) >= 5
  }

  walkers = world.ants.filter(ant => is_on_trail(ant, world) and ant.task is :seeking(_))
  gasters = colors_at(tab, walkers[..20].map(ant => ant.at - ant.heading * 0.7))
  expect gasters.count(is_rust) >= 10

  expect colors_at(tab, points_round(land.patch_center(6), 3)).count(is_fungus) >= 4
  expect colors_at(tab, [land.nest]).all(is_rust)

  // The trail to the violet bush crosses dark ground.
  trail = colors_at(tab, points_round(walkers_to(:violet, world)[0].at, 2)).sum(brightness)
  expect trail > colors_at(tab, points_round(vec2(40, 55), 2)).sum(brightness) * 3 / 2
}

fn is_on_trail(ant: Ant, world: World) -> Bool {
  (ant.at - land.nest).length() > land.wall_radius + 2
    and world.habitat.bushes.all((_, bush) => (ant.at - bush.at).length() > 14)
    and ant.task is :seeking(_) | :returning
}

fn walkers_to(species: Species, world: World) -> List<Ant> {
  world.ants.filter(
    ant => is_on_trail(ant, world)
      and ant.task is :seeking(id)
      and world.habitat.bushes.get(id)?.species == species
  )
}

test "a minute on, patches are moldy, ants are saying no, and loads lie dropped" {
  set_time_limit(3m)
  tab = open_world()
  var world = World.opening(1)
  look_after(tab, 50)
  world.run(50)
  habitat = world.habitat

  sickest = List.filled_by(18, patch => patch).max_by(patch => habitat.fungi[patch].sickness)
    else panic("no patches")
  expect habitat.fungi[sickest].is_failing()
  expect colors_at(tab, points_round(land.patch_center(sickest), 2)).count(is_fungus) == 0

  // The ring round the rose fills clockwise from the top, and the violet has none.
  expect 30 < world.shunning(:rose) < 95
  ring = colors_at(tab, [vec2(172 + 15.2, 24), vec2(172 - 2, 24 - 15.07), vec2(24 + 15.2, 22)])
  expect looks_like(ring[0], :rose)
    and not looks_like(ring[1], :rose)
    and not looks_like(ring[2], :violet)

  // The middle of each sign is its slash.
  var slashes = 0, signs = 0
  for ant in world.ants {
    objection = ant.objection else continue
    age = F32(habitat.now - objection.since) / 36
    if age < 0.2 or age > 0.6 { continue }
    signs += 1
    if looks_like(colors_at(tab, [ant.at - vec2(0, 1.4 + age * 1.6)])[0], objection.species) {
      slashes += 1
    }
  }

  expect slashes * 2 > signs > 3

  // Most dropped loads are underfoot, so this looks at those that no ant is near.
  dropped = habitat.harvest.pile(:ground).items
    .filter(item => world.ants.all(ant => (ant.jaws() - item.spot.at).length() > 1.2))
  shown =
    dropped.count(item => looks_like(colors_at(tab, [item.spot.at])[0], item.fragment.species))
  expect shown * 2 > dropped.size > 3
}
