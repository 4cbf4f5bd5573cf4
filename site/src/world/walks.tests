// Wherever stones lie, an ant who's walking home, to a bush or to the heap gets on, and arrives.
import math { tau }
import shading { Vec2, direction, vec2 }
import ../rules/species { Species, species_count }
import ./dice { Dice }
import ./habitat { Habitat }
import ./land
import ./landscaping { obstacle_to_bush, obstacle_to_stone }
import ./watch { Watch }
import ./world { World }

// A few ants stray onto a stone's edge. A river that ran over one would spend thousands of seconds.
const grazing = 100

fn opening_with(stones: [Vec2]) -> Watch {
  var world = World.opening()
  for stone in stones {
    expect obstacle_to_stone(world.habitat, stone) is none
    world.add_stone(stone)
  }

  Watch(world, 60)
}

test "amber gets past a stone beside the east gate, and the harvest holds up" {
  set_time_limit(2m)
  var watch = opening_with([vec2(126, 53)])
  watch.run(240)
  (cut, amber) = (watch.world.habitat.harvest.area_cut, watch.planted[Int(Species.amber)])
  watch.run(60)
  expect watch.world.habitat.harvest.area_cut - cut >= 70_000
  expect watch.planted[Int(Species.amber)] > amber
  expect watch.time_on_stones < grazing
}

test "nobody is trapped by stones near a gate" {
  set_time_limit(2m)
  stones: List<Vec2> =
    each([vec2(107, 30)], [vec2(72, 39)], [vec2(120, 85)], [vec2(130, 51), vec2(138, 44)])
  var watch = opening_with(stones)
  watch.run(300)
  expect watch.planted.all(count => count > 0)
  expect watch.time_on_stones < grazing
}

test "with a stone outside every gate, the garden and the heap still get fragments every minute" {
  set_time_limit(2m)
  var watch = opening_with(
    List.filled_by(land.gate_count, gate => land.nest + land.gate_direction(gate) * 30.5)
  )

  for _ in 0..5 {
    (planted, dumped) = (watch.planted.sum(), watch.dumped)
    watch.run(60)
    expect watch.planted.sum() > planted + 300 and watch.dumped > dumped + 300
  }
}

test "amber goes round a stone that's squarely in the east gate's mouth" {
  set_time_limit(2m)
  var watch = opening_with([vec2(126, 56)])
  watch.run(300)
  expect watch.planted[Int(Species.amber)] > 100
  expect watch.time_on_stones < grazing
}

// ## Any arrangement

type Layout = by_the_gates | scattered | walls | pens | boulder_field

// The places where a viewer might try to put stones. The gaps between them are of every width.
fn places_for(layout: Layout, habitat: Habitat, edit dice: Dice) -> List<Vec2> {
  var places = List<Vec2>()
  match layout {
    :by_the_gates => for gate in 0..land.gate_count {
      places.push(dice.in_circle(land.nest + land.gate_direction(gate) * 33, 6))
    }
    :scattered => for _ in 0..40 { places.push(anywhere(edit dice)) }
    :walls => for _ in 0..5 {
      (start, step) = (anywhere(edit dice), direction(dice.angle()) * dice.between(5, 14))
      for k in 0..12 { places.push(start + step * F32(k)) }
    }
    :pens => {
      places += ring(land.nest, dice.between(30.1, 42), edit dice)
      places += ring(land.heap, dice.between(12.6, 18), edit dice)
      for _, bush in habitat.bushes { places += ring(bush.at, dice.between(15.1, 20), edit dice) }
    }
    :boulder_field => {
      center = dice.in_circle(land.nest, 50)
      for _ in 0..150 { places.push(dice.in_circle(center, 45)) }
    }
  }

  places
}

fn anywhere(edit dice: Dice) -> Vec2 {
  vec2(dice.between(0, land.size.x), dice.between(0, land.size.y))
}

fn ring(center: Vec2, radius: F32, edit dice: Dice) -> List<Vec2> {
  (start, step) = (dice.angle(), dice.between(5.1, 14) / radius)
  List.filled_by(
    (tau / step).to_int_clamped(1, 100),
    k => center + direction(start + step * F32(k)) * radius,
  )
}

// There's at most one bush of each color, so a color stands for one river.
fn colony_with_bushes(edit dice: Dice, seed: u32) -> World {
  var world = World(seed)
  for species in Species.all[..=dice.below(species_count)] {
    var at = anywhere(edit dice)
    while obstacle_to_bush(world.habitat, at) is not none { at = anywhere(edit dice) }
    world.plant(species, at)
  }

  world
}

// The stones come down among ants who are already walking, and on top of some of them.
fn arranged(layout: Layout, seed: u32) -> World {
  var dice = Dice(seed +% 1), world = colony_with_bushes(edit dice, seed)
  world.run(30)
  for at in places_for(layout, world.habitat, edit dice) {
    if obstacle_to_stone(world.habitat, at) is none { world.add_stone(at) }
  }

  world
}

test "however stones and bushes are arranged, every walk ends and every river flows" (
  layout: Layout,
  seed: u32,
) {
  set_time_limit(2m)
  var watch = Watch(arranged(layout, seed), 120)

  // By the end of this, the loads that were past the stones already have been delivered.
  watch.run(30)
  (planted, dumped) = (watch.planted, watch.dumped)
  watch.run(30)
  watch.see_walks_out()
  expect watch.dumped > dumped
  for _, bush in watch.world.habitat.bushes {
    expect watch.planted[Int(bush.species)] > planted[Int(bush.species)]
  }
}

// Each bush is as near to the edge, the nest, the heap or another bush as the viewer may plant it.
test "wherever bushes are squeezed in, every chore ends and every bush is harvested" (seed: u32) {
  set_time_limit(2m)
  var dice = Dice(seed +% 1), world = World(seed)
  for species in Species.all {
    var at = anywhere(edit dice)
    while obstacle_to_bush(world.habitat, at) is not none { at = anywhere(edit dice) }
    step = direction(dice.angle()) * 0.2
    while obstacle_to_bush(world.habitat, at + step) is none { at += step }
    world.plant(species, at)
  }

  var watch = Watch(world, 60)
  watch.run(90)
  expect watch.planted.all(count => count > 0)
}
