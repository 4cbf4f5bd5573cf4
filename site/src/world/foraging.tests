// One forager at a time, in the places where she has a choice to make.
import shading { vec2 }
import ../rules/fungus { added }
import ../rules/suspicion { show_failing }
import ../rules/harvest { Leaf, Spot }
import ../rules/sap
import ./ant { gardener_count }
import ./habitat { with_failing_patch }

fn forager_at(at: Vec2, edit habitat: Habitat) -> Ant {
  Ant { ..Ant(gardener_count, edit habitat.dice), at, heading: vec2(1, 0) }
}

fn give_load(ant: Ant, species: Species, edit habitat: Habitat) {
  var leaf = Leaf(species)
  habitat.harvest.cut(ant.id, edit leaf, BushId(0), sap.new(false), 0)
}

// Whether a forager who shuns the rose takes a fragment that lies this far ahead of her jaws.
fn takes(species: Species, distance: F32) -> Bool {
  var habitat = Habitat(1), ant = forager_at(vec2(150, 60), edit habitat)
  show_failing(edit habitat.suspicions, ant.id, added(20, :rose, true))
  give_load(ant, species, edit habitat)
  spot = Spot { at: ant.jaws() + vec2(distance, 0), angle: 0, since: 0 }
  habitat.harvest.set_down(ant.id, :ground, spot)

  salvage(edit ant, edit habitat)
  is_laden = habitat.harvest.load(ant.id) is not none
  expect habitat.harvest.pile(:ground).items.is_empty() == is_laden
  expect (ant.task is :returning) == is_laden
  is_laden
}

test takes {
  :lime, 0   => true
  :lime, 0.7 => true
  :lime, 1   => false
  :lime, 7   => false
  :rose, 0   => false
}

test "a forager whose patch fails before she gets there plants her load on another" {
  var habitat = with_failing_patch(0), ant = forager_at(land.nest, edit habitat)
  give_load(ant, :lime, edit habitat)
  (ant.task, ant.goal) = (:planting(0), land.patch_center(0))
  for _ in 0..200 {
    if ant.task is :returning { walk_home(edit ant, edit habitat) }
    if ant.task is :planting(patch) { plant(edit ant, patch, edit habitat) }
  }

  has_lime = List.filled_by(
    patch_count,
    patch => habitat.harvest.pile(:patch(patch)).items.any(item => item.fragment.species == :lime),
  )
  expect has_lime.count(it => it) == 1 and not has_lime[0]
  expect habitat.suspicions.strength(ant.id, :rose) == 0
}
