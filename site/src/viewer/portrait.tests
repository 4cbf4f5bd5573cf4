import ../rules/fungus { added, complaint_about }
import ../rules/harvest { Leaf }
import ../rules/origin { BushId }
import ../rules/sap
import ../rules/suspicion { refuse_heap }

test "a portrait says what an ant carries, whom she suspects, and why" {
  var habitat = Habitat(1), leaf = Leaf(:lime)
  ant = Ant { ..Ant(500, edit habitat.dice), task: :returning, tolerance: 20 }
  habitat.harvest.cut(500, edit leaf, BushId(0), sap.new(false), 0)
  expect doing(ant, habitat) == "Carrying 72 mm² of lime to the garden."

  habitat.suspicions.witness(0, complaint_about(added(15, :rose, true) + added(5, :amber, false)))
  habitat.suspicions.tell(0, refuse_heap)
  habitat.suspicions.tell(refuse_heap, 500)
  expect Species.all.filter_map(species => grudge(ant, species, habitat)?.text) == [
    "Doubts amber. She smelled it at the heap, and will forget within 1 hour.",
    "Shuns rose. She smelled it at the heap, and will forget within 10 hours.",
  ]
}
