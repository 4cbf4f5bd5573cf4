// A shader is ordinary code, so this runs it on the CPU.
import shading { direction }

const dawn = Sky(0, 0, 40, 660, true)

// How many of 100 points along a ring are drawn.
fn drawn_points(ring: Ring) -> Int {
  List
    .filled_by(100, k => ring.color_at(ring.at + direction(F32(k) * 0.0628) * ring.radius, dawn))
    .count(color => color.a > 0.5)
}

test "the followed ant's ring is solid, and fits inside the dashed one under the pointer" {
  world = World(1)
  [aimed, hers] = rings(:follow(3), 8, world, dawn) else panic("there aren't two rings")
  expect aimed.at == world.ants[3].at and 40 < drawn_points(aimed) < 80
  expect hers.at == world.ants[8].at and drawn_points(hers) == 100
  expect hers.radius < aimed.radius - 0.5
}
