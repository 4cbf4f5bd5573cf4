import ../rules/harvest { patch_count }
import ./land

// How many fragments of a color are lying in the garden's patches on the east side, and the west.
fn planted(world: World, species: Species) -> (Int, Int) {
  var east = 0, west = 0
  for patch in 0..patch_count {
    items = world.habitat.harvest.pile(:patch(patch)).items
    count = items.count(item => item.fragment.species == species)
    if land.patch_center(patch).x > land.nest.x { east += count } else { west += count }
  }

  (east, west)
}

test "foragers bring each bush's leaves to the side of the garden that faces it" {
  var world = World(1)
  world.plant(:rose, vec2(170, 50))
  world.plant(:lime, vec2(20, 50))

  // Any later, the near patches would be crowded, and the loads would spill over to far ones.
  world.run(32)
  (rose, lime) = (planted(world, :rose), planted(world, :lime))
  expect rose.0 > 15 and rose.1 == 0
  expect lime.1 > 15 and lime.0 == 0
}

test "with nothing to cut, the ants stay at home" {
  var world = World(1)
  world.run(40)
  expect world.ants.all(ant => land.is_home(ant.at))
  expect world.habitat.harvest.area_cut == 0
}

test "gardeners take spent fragments to the heap as fast as new ones come in" {
  var world = World.opening(1)
  world.run(200)
  accounts = world.habitat.harvest.accounts()
  expect accounts.discarded > accounts.in_garden * 2
  expect accounts.dropped == 0
  expect world.habitat.harvest.pile(:heap).items
    .all(item => (item.spot.at - land.heap).length() < land.heap_radius)
  expect world.habitat.fungi.all(fungus => fungus.sickness == 0)
}
