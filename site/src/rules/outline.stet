// The shape of a leaf, and the pieces that ants cut it into. The ledger's areas are measured from
// these functions and the shaders draw with them, so a fragment fits the gap that it leaves.
//
// A leaf's stalk is at (0, 0), and its tip is at (leaf_length, 0).
import shading { Vec2, mix, saturate, sin, sqrt, vec2 }
import ./species { Species }

pub const leaf_length: F32 = 8.6
pub const piece_count = 8

// Pieces are numbered in the order that they're cut, from the tip to the stalk.
pub type Piece = Int where 0 <= it < piece_count

// `width` is from the midrib to the edge. A positive `skew` moves the widest part toward the stalk.
pub data Outline { width: F32, skew: F32, roundness: F32, scallop: F32 = 0, lobes: F32 = 0 }

// Each color has a shape of its own, for people who can't tell the colors apart.
pub table outline_of(species: Species) -> Outline {
  :lime   => Outline { width: 2.15, skew: 0.2, roundness: 0.1 }
  :amber  => Outline { width: 2.15, skew: -0.25, roundness: 0.4, scallop: 0.16, lobes: 26 }
  :rose   => Outline { width: 2.2, skew: 0.3, roundness: 0.25, scallop: 0.05, lobes: 70 }
  :violet => Outline { width: 2.15, skew: -0.2, roundness: 0.85 }
  :azure  => Outline { width: 1.8, skew: 0, roundness: 0.3, scallop: 0.07, lobes: 36 }
}

pub fn Outline.half_width(self, x: F32) -> F32 {
  along = saturate(x / leaf_length)
  skewed = along + @skew * along * (1 - along)
  swell = saturate(4 * skewed * (1 - skewed))
  @width * mix(swell, sqrt(swell), @roundness) * (1 + @scallop * sin(along * @lobes))
}

// Roughly how far a point is inside the whole leaf. Like the depths below, it's negative outside.
pub fn Outline.depth(self, at: Vec2) -> F32 {
  min((@half_width(at.x) - at.y.abs()) * 0.8, min(at.x, leaf_length - at.x))
}

// An ant anchors her hind legs and swings round them as she cuts, so each cut is an arc.
pub data Bite { center: Vec2, radius: F32 }

pub fn Outline.bite(self, piece: Int) -> Bite {
  if piece == 0 { return Bite { center: vec2(leaf_length, 0), radius: 2.1 } }
  if piece == piece_count - 1 { return Bite { center: vec2(0, 0), radius: leaf_length } }

  side: F32 = if piece & 1 == 0 { -1 } else { 1 }
  Bite {
    center: vec2(7.5 - F32(piece) * 0.75 - side * 0.16, side * @width * 0.62),
    radius: @width * 0.62 + 0.62,
  }
}

pub fn Bite.depth(self, at: Vec2) -> F32 { @radius - (at - @center).length() }

// How far a point is inside what's left of a leaf after `cuts` pieces have gone.
pub fn Outline.depth_in_rest(self, at: Vec2, cuts: Int) -> F32 {
  var depth = @depth(at)
  for piece in 0..piece_count {
    if piece < cuts { depth = min(depth, -@bite(piece).depth(at)) }
  }

  depth
}

// A piece is whatever its bite finds still on the leaf.
pub fn Outline.depth_in_piece(self, at: Vec2, piece: Int) -> F32 {
  min(@depth_in_rest(at, piece), @bite(piece).depth(at))
}

// ## Measuring

// One of the world's units is five millimeters.
const millimeter: F32 = 0.2

// The middle of each square millimeter of a rectangle that any leaf fits in.
fn graph_paper() -> List<Vec2> {
  (columns, rows) = (44, 28)
  List.filled_by(
    columns * rows,
    k => vec2(F32(k % columns) + 0.5, F32(k / columns - rows / 2) + 0.5) * millimeter,
  )
}

fn squares_in(species: Species, piece: Int) -> List<Vec2> {
  graph_paper().filter(at => outline_of(species).depth_in_piece(at, piece) > 0)
}

fn average(points: [Vec2]) -> Vec2 {
  var total = Vec2.zero()
  for point in points { total += point }
  total / F32(points.size)
}

const areas: List<List<u8>> = Species.all.map(
  species => List.filled_by(piece_count, piece => u8(squares_in(species, piece).size))
)

const centers: List<List<Vec2>> = Species.all.map(
  species => List.filled_by(piece_count, piece => average(squares_in(species, piece)))
)

// The area of each piece of a leaf, in square millimeters.
pub fn piece_areas(species: Species) -> [u8] { areas[Int(species)] }

// The point on which a piece would balance.
pub fn piece_center(species: Species, piece: Piece) -> Vec2 { centers[Int(species)][piece] }

// No part of a piece is farther than this from its center.
pub const piece_reach: F32 = 2.1
