import shading { vec2 }
import ../rules/species { Species }
import ./world { World, meadow }

test "a bush needs open ground" {
  var world = meadow().0
  world.add_stone(vec2(140, 110))
  habitat = world.habitat
  expect obstacle_to_bush(habitat, vec2(170, 110)) is none
  expect obstacle_to_bush(habitat, vec2(188, 110)) == :edge
  expect obstacle_to_bush(habitat, land.nest + vec2(35, 0)) == :nest
  expect obstacle_to_bush(habitat, land.heap + vec2(-12, 8)) == :heap
  expect obstacle_to_bush(habitat, vec2(175, 80)) == :bush
  expect obstacle_to_bush(habitat, vec2(150, 110)) == :stone
  expect obstacle_to_bush(habitat, vec2(F32.nan(), 110)) == :edge
}

test "a river parts round a stone, and keeps flowing" {
  var world = meadow().0
  world.run(50)
  stone =
    world.ants.filter(ant => ant.task is :returning and 45 < ant.at.x < 55 and ant.at.y < 50)[0].at
  world.add_stone(stone)
  world.run(5)

  var passing = 0
  for _ in 0..20 {
    world.run(1)
    expect world.ants.all(ant => (ant.at - stone).length() > stone_radius - 1)
    passing += world.ants.count(ant => (ant.at - stone).length() < stone_radius + 8)
  }

  expect passing > 100
}

test "when the bushes are uprooted, every ant finds her way home" {
  var world = meadow().0
  world.run(50)
  for id in world.habitat.bushes.keys() { world.uproot(id) }
  world.run(150)
  expect world.ants.all(ant => land.is_home(ant.at))

  accounts = world.habitat.harvest.accounts()
  expect accounts.discarded == accounts.cut > 0
}

pub type Meddling = plant(Species) | spoil | cure | uproot | add_stone | remove_stone
pub type Meddlings = List<(Meddling, u8, u8)> where it.size <= 8

test "whatever the viewer does, ants stay on the land and bushes keep growing" (
  meddlings: Meddlings,
) {
  set_time_limit(2m)
  var world = meadow().0
  world.run(15)
  for meddling in meddlings {
    meddle(edit world, meddling)
    world.run(4)
    expect world.ants.all(ant => 0 < ant.at.x < 192 and 0 < ant.at.y < 132)

    // A leaf that was reserved for an ant who never came would stay uncut forever.
    reserved = world.habitat.bushes.values().sum(bush => bush.sprigs.count(sprig => sprig.is_taken))
    expect reserved == world.ants.count(ant => ant.task is :climbing(_, _) | :cutting(_, _))
  }
}

pub fn meddle(edit world: World, meddling: (Meddling, u8, u8)) {
  at = vec2(F32(meddling.1), F32(meddling.2)) / 255 * land.size
  some_bush = world.habitat.bushes.keys().get(at.x.to_int_clamped(0, 200) % 4)

  match meddling.0 {
    :plant(species) => if obstacle_to_bush(world.habitat, at) is none { world.plant(species, at) }
    :spoil => world.set_harmful(some_bush else return, true)
    :cure => world.set_harmful(some_bush else return, false)
    :uproot => world.uproot(some_bush else return)
    :add_stone => if obstacle_to_stone(world.habitat, at) is none { world.add_stone(at) }
    :remove_stone => if not world.habitat.stones.is_empty() { world.remove_stone(0) }
  }
}

test "ants climb over stones that leave no way round, and none is stranded" {
  var world = World(1)
  corner = world.plant(:lime, vec2(10, 10))
  for gate in 0..land.gate_count {
    world.add_stone(land.nest + land.gate_direction(gate) * 30.5)
  }

  for k in 0..6 {
    world.add_stone(vec2(3, 3) + shading.direction(F32(k) * 0.314) * 28)
  }

  world.run(90)
  expect world.habitat.harvest.accounts().in_garden > 5000

  // That's long enough for the last load to get home, be spent, and go to the heap.
  world.uproot(corner)
  world.run(200)
  expect world.ants.all(ant => land.is_home(ant.at))
}

test "a colony whose every bush is harmful starves for a while, and then tries again" {
  var world = meadow().0
  for id in world.habitat.bushes.keys() { world.set_harmful(id, true) }
  world.run(150)
  expect world.ants.count(ant => land.is_home(ant.at)) > 600

  cut = world.habitat.harvest.area_cut
  world.run(150)
  expect world.habitat.harvest.area_cut > cut + 20_000
}

test "no ant is stuck on a bush whose leaves hang over the edge of the land" {
  var world = World(1)
  expect obstacle_to_bush(world.habitat, vec2(10, 10)) is none
  world.plant(:lime, vec2(10, 10))
  world.run(60)

  var climbers = world.ants.filter(ant => ant.task is :climbing(_, _))
  expect climbers.size > 0
  for _ in 0..20 {
    world.run(1)
    climbers.retain(ant => world.ants[ant.id].task == ant.task)
  }

  expect climbers.size == 0
}
