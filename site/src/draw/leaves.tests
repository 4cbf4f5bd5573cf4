// A shader is ordinary code, so these run it on the CPU at a finer grain than any screenshot has.
import ../rules/harvest { Harvest, Leaf }
import ../rules/outline { piece_count }
import ../rules/species { Species }
import ../world/ant { Ant }
import ../world/dice { Dice }
import ./fragments

const dawn = Sky(0, 0, 1, 1000, false)

// The square millimeters that a blade covers inside its quad. Its shadow is never opaque.
fn drawn_area(blade: Blade) -> F32 {
  (quad, steps) = (blade.quad(), 150)
  var covered = 0
  for k in 0..steps * steps {
    uv = (vec2(F32(k % steps), F32(k / steps)) + 0.5) / F32(steps) * 2 - 1
    at = quad.center + quad.across * uv.x + quad.down * uv.y
    if blade.color_at(at, dawn).a > 0.78 { covered += 1 }
  }

  F32(covered) / F32(steps * steps) * quad.across.cross(quad.down).abs() * 4 * 25
}

test "a fragment is drawn as large as the gap that it leaves, and as the ledger says" {
  var harvest = Harvest(), dice = Dice(1)
  var sprig = Sprig { leaf: Leaf(each(Species.all)), stalk: vec2(50, 20), angle: 1, growth: 1 }
  for id in 0..piece_count {
    before = drawn_area(on_sprig(sprig, sap.new(false), 1, dawn))
    harvest.cut(id, edit sprig.leaf, BushId(0), sap.new(false), 0)
    gap = before - drawn_area(on_sprig(sprig, sap.new(false), 1, dawn))
    carried = drawn_area(fragments.held([Ant(id, edit dice)], harvest, dawn)[0])

    // The ledger counts whole squares, so it can be a few out along a curved edge.
    expect carried.is_near(gap, 2)
    expect carried.is_near(F32(harvest.load(id)?.area else 0), 5)
  }
}
