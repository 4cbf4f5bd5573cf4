// A bush is a rosette of leaves. Each one that's stripped is replaced by a bud.
import shading { Vec2, direction }
import ../rules/clock { tick_seconds }
import ../rules/harvest { Leaf }
import ../rules/outline
import ../rules/sap { Sap }
import ../rules/species { Species }
import ./dice { Dice }
import ./land
import ./trails { Route }

pub const bush_radius: F32 = 13

const leaves_per_bush = 23
const golden_angle: F32 = 2.39996
const seconds_to_unfold: F32 = 6

// A leaf and where it grows. It's full size when `growth` reaches 1, and has yet to bud below 0.
// One ant cuts it at a time, and `cut_so_far` runs from 0 to 1 as she works.
pub data Sprig {
  leaf: Leaf,
  stalk: Vec2,
  angle: F32,
  growth: F32,
  is_taken: Bool = false,
  cut_so_far: F32 = 0,
}

// Where an ant would stand to cut the next piece. It's none if the leaf isn't to be had, or if that
// piece hangs over the land's edge, where she could never get to it.
pub fn Sprig.place_to_cut(self) -> Vec2? {
  if @growth < 1 or @is_taken or @leaf.is_stripped() { return none }
  place = @place_of(outline.piece_center(@leaf.species, @leaf.cuts))
  if land.nearest_footing(place) == place { place } else { none }
}

// The place on the land of a point on the leaf.
pub fn Sprig.place_of(self, on_leaf: Vec2) -> Vec2 { @stalk + on_leaf.rotate(direction(@angle)) }

// The sprigs run from the lowest, at the rim, to the highest, in the middle. `scent` runs from 0
// to 1, and is how strongly the trail to this bush draws foragers.
pub data Bush {
  species: Species,
  at: Vec2,
  sap: Sap,
  sprigs: List<Sprig>,
  route: Route,
  scent: F32 = 0.1,
}

pub spec fn Bush.leaf_area(self) -> Int { @sprigs.sum(sprig => sprig.leaf.area()) }

// The area of the buds that are due, one for each leaf that's stripped.
pub spec fn Bush.budding_area(self) -> Int {
  @sprigs.sum(sprig => if sprig.leaf.is_stripped() { Leaf(@species).area() } else { 0 })
}

pub fn Bush.new(species: Species, at: Vec2, route: Route, edit dice: Dice) -> Bush {
  twist = dice.angle()
  var sprigs = List<Sprig>()
  for k in 0..leaves_per_bush {
    outer = 1 - F32(k) / F32(leaves_per_bush)
    angle = twist + F32(k) * golden_angle
    sprigs.push(Sprig {
      leaf: Leaf(species),
      stalk: at + direction(angle) * (6 * outer + 0.1),
      angle: angle + dice.between(-0.2, 0.2),
      growth: 0.35 - outer * 0.3,
    })
  }

  Bush { species, at, sap: sap.new(false), sprigs, route }
}

// A forager who sets off home with a load strengthens the trail, and one who has none weakens it.
pub fn Bush.mark_trail(edit self, is_laden: Bool) {
  @scent = if is_laden { @scent + (1 - @scent) * 0.02 } else { @scent * 0.96 }
}

pub fn Bush.grow(edit self) {
  // A gap never heals. A leaf is only replaced once all of it has been cut.
  claim @leaf_area() == (old self).leaf_area() + (old self).budding_area()

  @scent *= 1 - 0.015 * tick_seconds
  for edit sprig in @sprigs {
    if sprig.leaf.is_stripped() { (sprig.leaf, sprig.growth) = (Leaf(@species), -0.2) }
    sprig.growth = min(sprig.growth + tick_seconds / seconds_to_unfold, 1)
  }
}
