import shading { vec2 }

const somewhere = Spot { at: vec2(3, 4), angle: 0, since: 0 }

test "a leaf's fragments add up to the whole leaf" {
  var harvest = Harvest(), leaf = Leaf(each(Species.all))
  whole = leaf.area()
  for ant in 0..piece_count { harvest.cut(ant, edit leaf, sap.new(false), 0) }

  expect leaf.is_stripped() and leaf.area() == 0
  expect harvest.accounts().carried == whole > 500
}

test "the accounts show where each fragment went" {
  // A lime leaf's first four pieces have areas of 72, 101, 94 and 86.
  var harvest = Harvest(), leaf = Leaf(:lime)
  for ant in 0..4 { harvest.cut(ant, edit leaf, sap.new(false), 0) }
  harvest.set_down(0, :ground, somewhere)
  harvest.set_down(1, :patch(17), somewhere)
  harvest.set_down(2, :patch(0), somewhere)
  harvest.pick_up(9, :patch(0), 0)
  harvest.set_down(9, :heap, somewhere)

  expected = Accounts { cut: 353, carried: 86, dropped: 72, in_garden: 101, discarded: 94 }
  expect harvest.accounts() == expected

  harvest.rot_oldest(:heap)
  expect harvest.pile(:heap).items.is_empty()
  expect harvest.accounts() == expected
}
