// Wherever stones lie, an ant who's walking home, to a bush or to the heap gets on, and arrives.
import shading { Vec2, vec2 }
import ../rules/species { Species }
import ./land
import ./landscaping { obstacle_to_stone }
import ./watch { Watch }
import ./world { World }

fn opening_with(stones: [Vec2]) -> Watch {
  var world = World.opening()
  for stone in stones {
    expect obstacle_to_stone(world.habitat, stone) is none
    world.add_stone(stone)
  }

  Watch(world, 60)
}

test "amber gets past a stone beside the east gate, and the harvest holds up" {
  set_time_limit(2m)
  var watch = opening_with([vec2(126, 53)])
  watch.run(240)
  (cut, amber) = (watch.world.habitat.harvest.area_cut, watch.planted[Int(Species.amber)])
  watch.run(60)
  expect watch.world.habitat.harvest.area_cut - cut >= 70_000
  expect watch.planted[Int(Species.amber)] > amber
}

test "nobody is trapped by stones near a gate" {
  set_time_limit(2m)
  stones: List<Vec2> =
    each([vec2(107, 30)], [vec2(72, 39)], [vec2(120, 85)], [vec2(130, 51), vec2(138, 44)])
  var watch = opening_with(stones)
  watch.run(300)
  expect watch.planted.all(count => count > 0)
}

test "with a stone outside every gate, the garden and the heap still get fragments every minute" {
  set_time_limit(2m)
  var watch = opening_with(
    List.filled_by(land.gate_count, gate => land.nest + land.gate_direction(gate) * 30.5)
  )

  for _ in 0..5 {
    (planted, dumped) = (watch.planted.sum(), watch.dumped)
    watch.run(60)
    expect watch.planted.sum() > planted + 300 and watch.dumped > dumped + 300
  }
}

test "amber goes round a stone that's squarely in the east gate's mouth" {
  set_time_limit(2m)
  var watch = opening_with([vec2(126, 56)])
  watch.run(300)
  expect watch.planted[Int(Species.amber)] > 100
}
