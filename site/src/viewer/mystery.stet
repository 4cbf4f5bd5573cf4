// A puzzle: one bush is harmful, its spots are hidden, and it has an innocent twin.
import shading { Vec2, vec2 }
import ../rules/species { Species }
import ../rules/origin { BushId }
import ../world/dice { Dice }
import ../world/world { World }

// The suspects grow near these places, which leave room for each other, the nest and the heap.
pub const plots: List<Vec2> = [
  vec2(20, 20),
  vec2(18, 64),
  vec2(26, 108),
  vec2(62, 15),
  vec2(134, 15),
  vec2(174, 28),
  vec2(174, 72),
  vec2(150, 110),
]

pub data Mystery { culprit: BushId, wrong_guesses: Int = 0 }

pub fn set_up(seed: u32) -> (World, Mystery) {
  var world = World(seed), dice = Dice(seed +% 1), suspects = List<BushId>()

  // There are two bushes each of four colors.
  var colors: List<Species> = Species.all
  _ = colors.remove(dice.below(colors.size))
  var unplanted = colors + colors
  for plot in plots {
    species = unplanted.remove(dice.below(unplanted.size))
    suspects.push(world.plant(species, dice.in_circle(plot, 4)))
  }

  culprit = suspects[dice.below(suspects.size)]
  world.run(35)
  world.set_harmful(culprit, true)
  world.run(35)
  (world, Mystery { culprit })
}
