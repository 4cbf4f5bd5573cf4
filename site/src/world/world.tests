import ../helpers/places { amber_bush, lime_bush, rose_bush, violet_bush }
import ../rules/fungus { Look, lookalike, sickness_of }
import ../rules/harvest { mix_up_origins, patch_count }
import ../rules/suspicion { Source, beliefs, mix_up_leads }
import ./dice { Dice }
import ./land

// How many fragments of a color are lying in the garden's patches on the east side, and the west.
fn planted(world: World, species: Species) -> (Int, Int) {
  var east = 0, west = 0
  for patch in 0..patch_count {
    items = world.habitat.harvest.pile(:patch(patch)).items
    count = items.count(item => item.fragment.species == species)
    if land.patch_center(patch).x > land.nest.x { east += count } else { west += count }
  }

  (east, west)
}

// Rose and amber share a trail in the east, and violet and lime grow far from them in the west.
// It returns the rose's id too.
pub fn meadow(seed: u32 = 1) -> (World, BushId) {
  var world = World(seed)
  rose = world.plant(:rose, rose_bush)
  world.plant(:amber, amber_bush)
  world.plant(:violet, violet_bush)
  world.plant(:lime, lime_bush)
  (world, rose)
}

pub fn poisoned_meadow(seed: u32 = 1) -> (World, BushId) {
  var (world, rose) = meadow(seed)
  world.set_harmful(rose, true)
  (world, rose)
}

// Two violets, of which the first is harmful, and a lime.
pub fn twin_violets() -> World {
  var world = World(1)
  first = world.plant(:violet, vec2(24, 22))
  world.plant(:violet, vec2(172, 24))
  world.plant(:lime, vec2(18, 84))
  world.set_harmful(first, true)
  world
}

pub fn with_suspicions(take suspicions: Suspicions) -> World {
  var world = World(1)
  world.habitat.suspicions = suspicions
  world
}

fn carrying(world: World, species: Species) -> Int {
  world.ants.count(
    ant => ant.task is :returning and world.habitat.harvest.load(ant.id)?.species == species
  )
}

test "foragers bring each bush's leaves to the side of the garden that faces it" {
  var world = World(1)
  world.plant(:rose, vec2(170, 50))
  world.plant(:lime, vec2(20, 50))

  // Any later, the near patches would be crowded, and the loads would spill over to far ones.
  world.run(32)
  (rose, lime) = (planted(world, :rose), planted(world, :lime))
  expect rose.0 > 15 and rose.1 == 0
  expect lime.1 > 15 and lime.0 == 0
}

test "with nothing to cut, the ants stay at home" {
  var world = World(1)
  world.run(40)
  expect world.ants.all(ant => land.is_home(ant.at))
  expect world.habitat.harvest.area_cut == 0
}

test "gardeners take spent fragments to the heap as fast as new ones come in" {
  var world = meadow().0
  world.run(280)
  accounts = world.habitat.harvest.accounts()
  expect accounts.discarded > accounts.in_garden * 2
  expect accounts.dropped == 0
  expect world.habitat.harvest.pile(:heap).items
    .all(item => (item.spot.at - land.heap).length() < land.heap_radius)
  expect world.habitat.fungi.all(fungus => sickness_of(fungus) == 0)
}

test "until the fungus sickens, no ant acts differently for a harmful bush" {
  var wholesome = meadow().0, poisoned = poisoned_meadow().0
  while poisoned.habitat.fungi.all(fungus => not fungus.is_failing()) {
    expect poisoned.ants == wholesome.ants
    expect Species.all.all(species => poisoned.habitat.suspicions.evidence(species) == 0)
    wholesome.step()
    poisoned.step()
  }

  expect planted(poisoned, :rose).0 > 40
}

test "nor does any ant when a different bush is harmful, or all of them are" {
  (seed, harmful): (u32, List<Int>) = each((2, [1]), (3, [2]), (4, [3]), (5, [0, 1, 2, 3]))
  var wholesome = meadow(seed).0, poisoned = meadow(seed).0
  for id in harmful { poisoned.set_harmful(BushId(id), true) }
  while poisoned.habitat.fungi.all(fungus => not fungus.is_failing()) {
    expect poisoned.ants == wholesome.ants
    expect poisoned.habitat.harvest.accounts() == wholesome.habitat.harvest.accounts()
    wholesome.step()
    poisoned.step()
  }

  expect poisoned.habitat.harvest.accounts().in_garden > 10_000
}

test "no ant acts differently for how sick a patch is, so long as the same ones are failing" {
  set_time_limit(2m)
  var world = each(twin_violets(), poisoned_meadow().0, World.opening())
  var dice = Dice(1), seconds_failing = 0
  for _ in 0..200 {
    var twin = copy world
    for edit fungus in twin.habitat.fungi { fungus = lookalike(fungus, edit dice) }
    for edit look in twin.habitat.looks {
      look = veil.cover(Look { bulk: dice.fraction(), sickness: dice.fraction() })
    }

    // On the second's last tick the patches change, and then the same ones may not be failing.
    for _ in 1..ticks_per_second {
      world.step()
      twin.step()
    }

    expect twin.ants == world.ants
    expect beliefs(twin.habitat.suspicions) == beliefs(world.habitat.suspicions)
    expect twin.habitat.harvest.accounts() == world.habitat.harvest.accounts()
    if world.habitat.fungi.any(fungus => fungus.is_failing()) { seconds_failing += 1 }
    world.step()
  }

  expect seconds_failing > 30
}

test "no ant acts differently for where a fragment came from, or where a rumor began" {
  set_time_limit(2m)
  var world = each(twin_violets(), World.opening()), twin = copy world, dice = Dice(1)
  for _ in 0..200 {
    mix_up_origins(edit twin.habitat.harvest, edit dice)
    mix_up_leads(edit twin.habitat.suspicions, edit dice)
    world.run(1)
    twin.run(1)
    expect twin.ants == world.ants
    expect beliefs(twin.habitat.suspicions) == beliefs(world.habitat.suspicions)
  }

  expect world.habitat.harvest.accounts().dropped > 0
}

fn harmful_bushes(world: World) -> List<BushId> {
  bushes = world.habitat.bushes
  bushes.keys().filter(id => bushes.get(id) is some(bush) and sap.is_harmful(bush.sap))
}

test "a harmful violet's twin stays wholesome, though the ants come to shun them both" {
  var world = twin_violets(), worst = 0
  for _ in 0..250 {
    world.run(1)
    expect harmful_bushes(world) == [BushId(0)]
    worst = max(worst, world.shunning(:violet))
  }

  expect worst > 50
}

// This is no rule. It only shows whether a change that shouldn't have moved an ant has.
test "the twin violets and the lime yield 99,161 mm² in 100 seconds" {
  var world = twin_violets()
  world.run(100)
  expect world.habitat.harvest.area_cut == 99_161
}

test "a harmful bush's river dries up, and the far ones keep flowing" {
  var (world, rose) = poisoned_meadow(u32(each(1..=3)))
  world.run(45)
  expect carrying(world, :rose) > 30

  world.run(95)
  expect world.shunning(:rose) > 80 and carrying(world, :rose) < 15
  expect world.ants.count(ant => ant.task == :seeking(rose)) < 10
  expect world.shunning(:violet) < 10 and carrying(world, :violet) > 30
  expect world.habitat.harvest.accounts().dropped > 0
}

test "an innocent bush can be shunned for the company that it arrived in" {
  var world = poisoned_meadow().0, worst = 0
  for _ in 0..200 {
    world.run(1)
    worst = max(worst, world.shunning(:amber))
  }

  expect worst > 60
}

test "gardeners learn from the fungus, and foragers only from nestmates and the heap" {
  var world = poisoned_meadow().0, sources = Set<(Bool, Source)>()
  for _ in 0..120 {
    world.run(1)
    for ant in world.ants {
      aversion = world.habitat.suspicions.aversion(ant.id, :rose)
      if aversion.strength > 0 { sources.add((ant.is_gardener(), aversion.source)) }
    }
  }

  expect sources.has((true, :garden)) and not sources.has((false, :garden))
  expect sources.has((false, :nestmate)) and sources.has((false, :heap))
}

test "a bush that's cured is forgiven in time, and its river returns" {
  var (world, rose) = poisoned_meadow()
  world.run(120)
  expect world.shunning(:rose) > 60

  world.set_harmful(rose, false)
  world.run(300)
  expect Species.all.all(species => world.habitat.suspicions.evidence(species) == 0)
  expect carrying(world, :rose) > 20
}
