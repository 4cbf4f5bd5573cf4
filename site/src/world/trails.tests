import shading { vec2 }
import ./dice { Dice }

// The points that a walker passes as she follows a route to its end.
pub fn walk(route: Route, from: Vec2) -> List<Vec2> {
  var path: List<Vec2> = [from], at = from
  while route.effort_from(at) > 0.5 and path.size < 1000 {
    at += route.heading_at(at) * 0.4
    path.push(at)
  }

  path
}

test "the way home from anywhere leads through a gate" {
  from = vec2(F32(each(0..7)) * 31 + 2.5, F32(each(0..5)) * 31 + 3.5)
  path = walk(Trails().route_to(land.nest, 12), from)
  expect path.last() is some(end) and land.is_home(end)
  expect path.all(at => land.depth_in_wall(at) < 0.5)
}

test "a worn trail is easier than rough ground, until it grows over" {
  var trails = Trails()
  start = vec2(180, 10)
  route = trails.route_to(land.nest, 12)
  for at in walk(route, start) {
    for _ in 0..300 { trails.tread(at) }
  }

  expect trails.route_to(land.nest, 12).effort_from(start) < route.effort_from(start) * 0.8

  for _ in 0..200 { trails.grow_over() }
  expect trails.route_to(land.nest, 12).effort_from(start) > route.effort_from(start) * 0.99
}

// Each foothold is easier than the last, so they can't go in a circle or stop short.
test "whatever the stones and the wear, footholds lead from every cell to the goal" (seed: u32) {
  var dice = Dice(seed), trails = Trails(), stones = List<Vec2>()
  for _ in 0..dice.below(200) { stones.push(dice.in_circle(land.nest, 110)) }
  trails.set_stones(stones)
  for edit wear in trails.wear.cells { wear = dice.fraction() }

  goal = field.center_of(dice.below(cell_count))
  route = trails.route_to(goal, 5)
  for cell in 0..cell_count {
    at = field.center_of(cell)
    if (at - goal).length() <= 5 { continue }
    foothold = route.next_foothold(at)
    expect (foothold - at).length() == field.cell_size
    expect route.effort_from(foothold) < route.effort_from(at)
  }
}
