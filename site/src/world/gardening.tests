// One ant at a time, on her way to a failing patch or to the heap.
import ../rules/fungus { added }
import ../rules/suspicion { beliefs, show_failing }
import ./ant { gardener_count }
import ./habitat { with_failing_patch }

test "a gardener blames the rose once she's on the failing patch, and a forager never does" {
  (id, strength) = each((0, 150), (gardener_count - 1, 150), (gardener_count, 0))
  var habitat = with_failing_patch(6), ant = Ant { ..Ant(id, edit habitat.dice), at: land.nest }
  visit(edit ant, 6, edit habitat)
  while ant.task is :tending(patch) {
    expect habitat.suspicions.evidence(:rose) == 0
    tend(edit ant, patch, edit habitat)
  }

  expect (ant.at - land.patch_center(6)).length() < land.patch_radius
  expect habitat.suspicions.strength(id, :rose) == strength
}

test "a hauler and the heap trade their suspicions as she dumps her load, and not before" {
  var habitat = with_failing_patch(0), ant = Ant { ..Ant(0, edit habitat.dice), task: :hauling }
  habitat.harvest.pick_up(0, :patch(0), 0)
  show_failing(edit habitat.suspicions, 0, added(20, :rose, true))
  show_failing(edit habitat.suspicions, refuse_heap, added(20, :amber, true))
  before = beliefs(habitat.suspicions)
  while ant.task is :hauling | :dumping {
    expect beliefs(habitat.suspicions) == before
    if ant.task is :hauling { haul(edit ant, edit habitat) } else { dump(edit ant, edit habitat) }
  }

  expect (ant.at - land.heap).length() < land.heap_radius
  expect habitat.suspicions.strength(0, :amber) == 131
  expect habitat.suspicions.strength(refuse_heap, :rose) == 131
}
