import ../rules/fungus { added }
import ../rules/harvest { Leaf }
import ../rules/origin { BushId }
import ../rules/sap
import ../rules/suspicion { refuse_heap, show_failing }

test "a portrait says what an ant carries, whom she suspects, and why" {
  var habitat = Habitat(1), leaf = Leaf(:lime)
  ant = Ant { ..Ant(500, edit habitat.dice), task: :returning, tolerance: 20 }
  habitat.harvest.cut(500, edit leaf, BushId(0), sap.new(false), 0)
  expect doing(ant, habitat) == "Carrying 72 mm² of lime to the garden."

  show_failing(edit habitat.suspicions, 0, added(15, :rose, true) + added(5, :amber, false))
  habitat.suspicions.tell(0, refuse_heap)
  habitat.suspicions.tell(refuse_heap, 500)
  expect Species.all.filter_map(species => grudge(ant, species, habitat)?.text) == [
    "Doubts amber. She smelled it at the heap, and will forget within 1 hour if nothing reminds her.",
    "Shuns rose. She smelled it at the heap, and will forget within 10 hours if nothing reminds her.",
  ]

  habitat.suspicions.tell(0, 1)
  expect [0, 1, 500].filter_map(id => grudge(Ant { ..ant, id }, :rose, habitat)?.began) == [
    "Patch 1, Day 1, 04:00, no tellings",
    "Patch 1, Day 1, 04:00, 1 telling",
    "Patch 1, Day 1, 04:00, 2 tellings",
  ]
}
