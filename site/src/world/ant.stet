// An ant's body, and how she walks. What she does next is up to foraging.stet and gardening.stet.
import shading { Vec2, direction }
import ../rules/clock { tick_seconds, ticks_per_second }
import ../rules/harvest { AntId, PatchId, Place, Spot }
import ../rules/species { Species, species_count }
import ../rules/suspicion { Suspicions }
import ../rules/origin { BushId }
import ./dice { Dice }
import ./habitat { Habitat }
import ./handling { may_pick_up, may_set_down }
import ./headway { Headway }
import ./land
import ./trails { Route }

pub type Task =
  | resting
  | seeking(bush: BushId)
  | browsing(bush: BushId)
  | climbing(bush: BushId, sprig: Int)
  | cutting(bush: BushId, sprig: Int)
  | returning
  | planting(patch: PatchId)
  | tending(patch: PatchId)
  | hauling
  | dumping

// The ants with the lowest ids are gardeners, and the rest are foragers.
pub const gardener_count = 170

// The color that an ant most recently turned against, and the tick on which she did.
pub data Objection { species: Species, since: Int }

pub type Tolerance = Int where 8 <= it < 50

// `goal` is where she's walking when she isn't on a trail, and `until` is the tick on which she
// stops waiting. She keeps `lane` units to the right of a trail's middle, and puts up with any
// aversion that's no stronger than her `tolerance`.
pub data Ant {
  id: AntId,
  task: Task = :resting,
  at: Vec2,
  was_at: Vec2,
  heading: Vec2,
  goal: Vec2,
  headway: Headway,
  until: Int,
  pace: F32,
  lane: F32,
  tolerance: Tolerance,
  stride: F32 = 0,
  load_angle: F32 = 0,
  was_shunning: [Bool; species_count] = [false; species_count],
  objection: Objection? = none,
}

pub fn Ant.new(id: AntId, edit dice: Dice) -> Ant {
  at = dice.in_circle(land.nest, land.chamber_radius - 2)
  Ant {
    id,
    at,
    was_at: at,
    heading: direction(dice.angle()),
    goal: at,
    headway: Headway(at),
    until: dice.below(32 * ticks_per_second),
    pace: dice.between(6.4, 8),
    lane: dice.between(-0.6, 2.2),
    tolerance: 8 + dice.below(42),
  }
}

pub fn Ant.is_gardener(self) -> Bool { @id < gardener_count }

pub fn Ant.shuns(self, species: Species, suspicions: Suspicions) -> Bool {
  // No ant shuns a color that the garden has nothing against, and none ignores a strong aversion.
  claim if suspicions.evidence(species) == 0 { not result }
  claim if suspicions.strength(@id, species) >= 50 { result }

  suspicions.strength(@id, species) > @tolerance
}

// Keeps `objection` up to date. It's only for show, and nothing that she does depends on it.
pub fn Ant.take_stock(edit self, suspicions: Suspicions, now: Size) {
  for species in Species.all {
    shuns = @shuns(species, suspicions)
    was_shunning = replace(edit @was_shunning[Int(species)], shuns)
    if shuns and not was_shunning { @objection = Objection { species, since: now } }
  }
}

pub fn Ant.rest(edit self, edit habitat: Habitat) {
  @task = :resting
  @goal = habitat.dice.in_circle(land.nest, land.chamber_radius - 2)
  @wait(habitat.dice.between(0.2, 1.4), habitat.now)
}

pub fn Ant.wait(edit self, seconds: F32, now: Size) {
  @until = now + (seconds / tick_seconds).to_int_clamped(0, 10_000)
}

// Spreads out work that each ant needs to do only once in so many ticks.
pub fn Ant.has_turn(self, period: Int, now: Size) -> Bool { (now + @id) % period == 0 }

pub fn Ant.angle(self) -> F32 { @heading.y.atan2(@heading.x) }

// ## Walking

pub fn Ant.turn_toward(edit self, wanted: Vec2, sharpness: F32) {
  // The slight bias to the right lets her turn round when what she wants is straight behind her.
  turned = @heading + wanted * sharpness + @heading.perpendicular() * 0.004
  @heading = turned.normalize() else @heading
}

fn Ant.advance(edit self, way: Vec2, speed: F32) {
  @at = land.nearest_footing(@at + way * (speed * tick_seconds))
  @stride = (@stride + speed * tick_seconds) % 1000
}

pub fn Ant.follow(edit self, route: Route, stones: [Vec2], haste: F32, edit dice: Dice) {
  @headway.note(@at, route, stones)
  if @headway.needs_care() { return @pick_way(route, haste) }

  // She keeps her lane by steering for a point beside her, but gives it up to pass through a gate.
  lane = if (@at - land.nest).length() < land.wall_radius + 2 { @lane * 0.5 } else { @lane }
  wanted = route.heading_at(@at - @heading.perpendicular() * lane)
  @turn_toward(wanted + @heading.perpendicular() * dice.between(-0.45, 0.45), 0.36)
  @advance(@heading, @pace * haste)
}

// She steps straight toward the next foothold even while she's turning to face it, so she can't
// stray into any other cell.
fn Ant.pick_way(edit self, route: Route, haste: F32) {
  wanted = (route.next_foothold(@at) - @at).normalize_or_zero()
  @turn_toward(wanted, 0.7)
  @advance(wanted, @pace * haste * max(@heading.dot(wanted), 0.15))
}

// She's within half a unit of the spot that she was making for.
pub spec fn Ant.has_arrived(self) -> Bool { (@goal - @at).length() < 0.5 }

// Takes a step toward her goal, and returns true if she has reached it.
pub fn Ant.approach(edit self, haste: F32) -> Bool {
  distance = (@goal - @at).length()
  if distance < 0.45 { return true }

  // She slows for a sharp turn, or she might circle the goal forever.
  wanted = (@goal - @at) / distance
  @turn_toward(wanted, if distance < 3 { 0.7 } else { 0.35 })
  @advance(@heading, @pace * haste * max(@heading.dot(wanted), 0.15))
  false
}

// Potters about inside a circle.
pub fn Ant.amble(edit self, center: Vec2, radius: F32, edit dice: Dice) {
  if @approach(0.5) and dice.chance(0.08) { @goal = dice.in_circle(center, radius) }
}

// ## Carrying

// Where her load is held, just ahead of her middle.
pub fn Ant.jaws(self) -> Vec2 { @at + @heading * 1.25 }

pub fn Ant.set_down(self, place: Place, edit habitat: Habitat) {
  proved require if habitat.harvest.load(@id) is some(load) {
    may_set_down(self, place, load, habitat)
  }

  spot = Spot { at: @jaws(), angle: @angle() + @load_angle, since: habitat.now }
  habitat.harvest.set_down(@id, place, spot)
}

pub fn Ant.pick_up(edit self, place: Place, index: Int, edit habitat: Habitat) {
  proved require habitat.harvest.pile(place).items.get(index) is some(item)
    and may_pick_up(self, place, item, habitat)

  @load_angle = habitat.harvest.pile(place).items[index].spot.angle - @angle()
  habitat.harvest.pick_up(@id, place, index)
}
