// A bush is a rosette of leaves. Each one that's stripped is replaced by a bud.
import shading { Vec2, direction, sqrt }
import ../rules/clock { tick_seconds }
import ../rules/harvest { Leaf }
import ../rules/sap { Sap }
import ../rules/species { Species }
import ./dice { Dice }

pub const bush_radius: F32 = 13

const leaves_per_bush = 22
const golden_angle: F32 = 2.39996
const seconds_to_unfold: F32 = 9

// A leaf and where it grows. It's full size when `growth` reaches 1, and has yet to bud below 0.
pub data Sprig { leaf: Leaf, stalk: Vec2, angle: F32, growth: F32 }

// The place on the land of a point on the leaf.
pub fn Sprig.place_of(self, on_leaf: Vec2) -> Vec2 { @stalk + on_leaf.rotate(direction(@angle)) }

// The sprigs run from the lowest, at the rim, to the highest, in the middle.
pub data Bush { species: Species, at: Vec2, sap: Sap, sprigs: List<Sprig> }

pub fn Bush.new(species: Species, at: Vec2, edit dice: Dice) -> Bush {
  twist = dice.angle()
  var sprigs = List<Sprig>()
  for k in 0..leaves_per_bush {
    outer = 1 - F32(k) / F32(leaves_per_bush)
    angle = twist + F32(k) * golden_angle
    sprigs.push(Sprig {
      leaf: Leaf(species),
      stalk: at + direction(angle) * (5.6 * outer * sqrt(outer) + 0.3),
      angle: angle + dice.between(-0.2, 0.2),
      growth: 0.35 - outer * 0.3,
    })
  }

  Bush { species, at, sap: sap.new(false), sprigs }
}

pub fn Bush.grow(edit self) {
  for edit sprig in @sprigs {
    if sprig.leaf.is_stripped() { (sprig.leaf, sprig.growth) = (Leaf(@species), -0.2) }
    sprig.growth = min(sprig.growth + tick_seconds / seconds_to_unfold, 1)
  }
}
