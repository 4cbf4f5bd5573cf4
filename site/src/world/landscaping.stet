// Where the viewer may put things, and what's there already.
import shading { Vec2 }
import ./bush { bush_radius }
import ../rules/harvest { PatchId, patch_count }
import ../rules/origin { BushId }
import ./habitat { Habitat }
import ./land
import ./trails { stone_radius }

// What's in the way.
pub type Obstacle = edge | nest | heap | bush | stone

// Bushes may touch, but each needs its middle clear.
pub fn obstacle_to_bush(habitat: Habitat, at: Vec2) -> Obstacle? {
  obstacle(habitat, at, bush_radius - 3, from_stones: stone_radius + bush_radius - 3)
}

// Stones may overlap to make a wall, and may stand close enough to the nest to stop a gate.
pub fn obstacle_to_stone(habitat: Habitat, at: Vec2) -> Obstacle? {
  obstacle(habitat, at, 2, from_stones: stone_radius)
}

fn obstacle(habitat: Habitat, at: Vec2, room: F32, from_stones: F32 = 0) -> Obstacle? {
  is_inland = room <= at.x <= land.size.x - room and room <= at.y <= land.size.y - room
  if not is_inland { return :edge }
  if (at - land.nest).length() < land.wall_radius + room { return :nest }
  if (at - land.heap).length() < land.heap_radius + room + 2 { return :heap }
  if habitat.bushes.any((_, bush) => (at - bush.at).length() < bush_radius + room) { return :bush }
  if habitat.stones.any(stone => (at - stone).length() < from_stones) { return :stone }
  none
}

pub fn bush_at(habitat: Habitat, at: Vec2) -> BushId? {
  for id, bush in habitat.bushes {
    if (at - bush.at).length() < bush_radius - 2 { return id }
  }

  none
}

// The last stone to be placed is on top.
pub fn stone_at(habitat: Habitat, at: Vec2) -> Int? {
  habitat.stones.find_last_where(stone => (at - stone).length() < stone_radius)
}

// A patch is small under a finger, so this reaches a little past its rim.
pub fn patch_at(at: Vec2) -> PatchId? {
  var nearest: PatchId? = none, best = land.patch_radius + 2
  for patch in 0..patch_count {
    distance = (at - land.patch_center(patch)).length()
    if distance < best { (nearest, best) = (patch, distance) }
  }

  nearest
}
