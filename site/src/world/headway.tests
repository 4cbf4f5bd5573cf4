import shading { vec2 }
import ./ant { Ant }
import ./dice { Dice }
import ./land
import ./trails { Trails }

// With a lane this wide, she steers by ground that's nowhere near her, and no stone is to blame.
test "an ant gets home however badly she steers" {
  var dice = Dice(1), ant = Ant(0, edit dice)
  ant.at = each(vec2(1, 1), vec2(191, 60), vec2(96, 131), vec2(110, 36))
  (ant.lane, ant.headway) = (each(-20, 20), Headway(ant.at))
  route = Trails().route_to(land.nest, 12)
  for _ in 0..120 * ticks_per_second {
    if not land.is_home(ant.at) { ant.follow(route, [], 0.62, edit dice) }
  }

  expect land.is_home(ant.at)
}

test "an ant who gets no nearer takes care, sooner by a stone, and stops once she's well past" {
  (stones, seconds): (List<Vec2>, Int) = each(([vec2(170, 52)], 1), ([vec2(20, 20)], 5))
  route = Trails().route_to(land.nest, 12)
  var at = vec2(170, 60), headway = Headway(at)
  for _ in 0..seconds * 20 { headway.note(at, route, stones) }
  expect not headway.needs_care()

  // Neither waiting nor backing off ends it.
  for tick in 0..200 {
    headway.note(at + vec2(F32(tick % 2) * 8, 0), route, stones)
    expect headway.needs_care()
  }

  for tick in 1..=80 {
    at += (route.next_foothold(at) - at).normalize_or_zero() * 0.3
    headway.note(at, route, stones)
    if tick == 40 { expect headway.needs_care() }
  }

  expect not headway.needs_care()
}
