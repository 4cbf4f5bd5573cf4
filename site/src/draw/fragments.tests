import ../rules/harvest { Place }
import ../world/world { World }

test "each fragment that's lying anywhere is drawn once, where it lies" {
  var world = World.opening()
  world.run(30)
  ledger = world.habitat.harvest
  blades = lying(ledger, Sky(world.habitat.now, 0, 132, 660, true))

  var places: List<Place> = [:ground, :heap], total = 0
  for patch in 0..patch_count { places.push(:patch(patch)) }
  for place in places {
    for item in ledger.pile(place).items {
      expect blades.any(blade => blade.at == item.spot.at and blade.piece == item.fragment.piece)
      total += 1
    }
  }

  expect blades.size == total
  expect ledger.pile(:ground).items.size > 0 and ledger.pile(:heap).items.size > 0
}
