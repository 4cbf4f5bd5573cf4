import ../rules/fungus { added, sickness_of }
import ../rules/suspicion { show_failing }
import ../rules/harvest { Leaf, Spot }
import ../rules/sap

// One patch is failing from 30 harmful rose fragments, which are four hours old.
pub fn with_failing_patch(patch: PatchId) -> Habitat {
  var habitat = Habitat(1)
  for _ in 0..30 {
    var leaf = Leaf(:rose)
    habitat.harvest.cut(0, edit leaf, BushId(0), sap.new(true), 0)
    habitat.harvest.set_down(0, :patch(patch), Spot {
      at: land.patch_center(patch),
      angle: 0,
      since: 0,
    })
  }

  for _ in 0..800 { habitat.step() }
  habitat
}

test "only the patch that holds the harmful leaves sickens" {
  patch: PatchId = each(0, 7, 17)
  fungi = with_failing_patch(patch).fungi
  expect fungi[patch].is_failing() and fungi.count(fungus => sickness_of(fungus) > 0) == 1
}

test "the strongest aversion is gone after 150 seconds, and no sooner" {
  var habitat = Habitat(1)
  show_failing(edit habitat.suspicions, 0, added(20, :rose, true))
  for _ in 0..2999 { habitat.step() }
  expect habitat.suspicions.strength(0, :rose) == 1

  habitat.step()
  expect habitat.suspicions.strength(0, :rose) == 0
}

test "a fragment on the ground or the heap lasts 45 seconds, and stays in that account" {
  place = each(Place.ground, :heap)
  var habitat = Habitat(1), leaf = Leaf(:lime)
  habitat.harvest.cut(0, edit leaf, BushId(0), sap.new(false), 0)
  habitat.harvest.set_down(0, place, Spot { at: land.heap, angle: 0, since: 0 })
  for _ in 0..45 * 20 { habitat.step() }
  expect habitat.harvest.pile(place).items.size == 1

  for _ in 0..20 { habitat.step() }
  expect habitat.harvest.pile(place).items.is_empty() and habitat.harvest.pile(place).area() == 72
}
