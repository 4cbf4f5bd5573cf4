import shading { vec2 }
import ../world/dice { Dice }

const somewhere = Spot { at: vec2(3, 4), angle: 0, since: 0 }

test "a leaf's fragments add up to the whole leaf" {
  var harvest = Harvest(), leaf = Leaf(each(Species.all))
  whole = leaf.area()
  for ant in 0..piece_count { harvest.cut(ant, edit leaf, BushId(0), sap.new(false), 0) }

  expect leaf.is_stripped() and leaf.area() == 0
  expect harvest.accounts().carried == whole > 500
}

test "the accounts show where each fragment went" {
  // A lime leaf's first four pieces have areas of 72, 101, 94 and 86.
  var harvest = Harvest(), leaf = Leaf(:lime)
  for ant in 0..4 { harvest.cut(ant, edit leaf, BushId(0), sap.new(false), 0) }
  harvest.set_down(0, :ground, somewhere)
  harvest.set_down(1, :patch(17), somewhere)
  harvest.set_down(2, :patch(0), somewhere)
  harvest.pick_up(9, :patch(0), 0)
  harvest.set_down(9, :heap, somewhere)

  expected = Accounts { cut: 353, carried: 86, dropped: 72, in_garden: 101, discarded: 94 }
  expect harvest.accounts() == expected

  harvest.rot_oldest(:heap)
  expect harvest.pile(:heap).items.is_empty()
  expect harvest.accounts() == expected
}

test "a fragment keeps its bush and its harm, though it's dropped and another ant picks it up" {
  var harvest = Harvest(), leaf = Leaf(:lime)
  for id in 0..2 {
    harvest.cut(0, edit leaf, BushId(id + 3), sap.new(id == 1), 0)
    harvest.set_down(0, :ground, somewhere)
  }

  harvest.pick_up(9, :ground, 1)
  harvest.set_down(9, :patch(4), somewhere)
  fragment = harvest.pile(:patch(4)).items[0].fragment
  expect origin.bush_of(fragment.origin) == BushId(4) and sap.is_harmful(fragment.sap)
}

// Has each fragment come from one of the first three bushes, as the dice fall.
pub fn mix_up_origins(edit harvest: Harvest, edit dice: Dice) {
  for edit load in harvest.loads {
    if edit load is some(fragment) { fragment.origin = origin.new(BushId(dice.below(3))) }
  }

  for edit pile in harvest.piles {
    for edit item in pile.items { item.fragment.origin = origin.new(BushId(dice.below(3))) }
  }
}
