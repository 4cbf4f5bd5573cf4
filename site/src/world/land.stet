// Where things are. The land is seen from above with y running down, and the nest has its roof off.
import math { tau }
import shading { Vec2, direction, vec2 }
import ../rules/harvest { PatchId, patch_count }

pub const size = vec2(192, 132)

// The nearest place to this one that an ant may stand on. No route reaches past the land's edge, so
// an ant who crossed it would never find her way back.
pub fn nearest_footing(at: Vec2) -> Vec2 { at.max(vec2(1, 1)).min(size - 1) }

pub const nest = vec2(96, 62)
pub const chamber_radius: F32 = 24.5
pub const wall_radius: F32 = 28

pub const gate_count = 6
const gate_half_width: F32 = 2.8

// The way out of the nest through a gate.
pub fn gate_direction(gate: Int) -> Vec2 { direction(F32(gate) * tau / F32(gate_count) - 0.2) }

pub const heap = nest + gate_direction(2) * 43
pub const heap_radius: F32 = 8.5

pub const patch_radius: F32 = 4.4

// The patches lie in two rings round the queen.
const patch_centers: List<Vec2> = List.filled_by(patch_count, patch => {
  if patch < 6 {
    nest + direction(F32(patch) * tau / 6 - 0.2) * 10
  } else {
    nest + direction(F32(patch) * tau / 12 + 0.06) * 18.7
  }
})

pub fn patch_center(patch: PatchId) -> Vec2 { patch_centers[patch] }

pub fn is_home(at: Vec2) -> Bool { (at - nest).length() < chamber_radius }

// How far a point is inside the nest's wall. It's negative in the gates, and anywhere else.
pub fn depth_in_wall(at: Vec2) -> F32 {
  offset = at - nest
  var depth = min(offset.length() - chamber_radius, wall_radius - offset.length())

  // The gates are in opposite pairs, so each line through the nest passes through two of them.
  for gate in 0..gate_count / 2 {
    depth = min(depth, offset.cross(gate_direction(gate)).abs() - gate_half_width)
  }

  depth
}
