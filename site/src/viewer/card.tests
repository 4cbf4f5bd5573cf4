// Both kinds of card against slow models, which do their own counting.
import ../helpers/cards { about_patch, watch, written }
import ../rules/harvest { patch_count }
import ../rules/species { Species }
import ../world/dice { Dice }
import ../world/habitat { Habitat }
import ./session { Tool }

// The rows that a patch should have. `names` has each bush's, as the test itself counted them out.
fn expected_rows(patch: PatchId, habitat: Habitat, names: [Text]) -> List<Text> {
  var tallies = Map<Int, (Int, Int, Int)>()
  for item in habitat.harvest.pile(:patch(patch)).items {
    edit tally = tallies.get_or_insert(Int(origin.bush_of(item.fragment.origin)), (0, 0, 0))
    tally.0 += 1
    if habitat.now - item.spot.since < 1000 { tally.1 += 1 }
    if sap.is_harmful(item.fragment.sap) { tally.2 += 1 }
  }

  tallies
    .map((id, tally) => (id, tally))
    .sorted_by(((id, tally)) => (-tally.0, id))
    .map(((id, tally)) => {
      gone = if habitat.bushes.has(BushId(id)) { "" } else { " pulled up" }
      "{names[id]} {tally.0}/{tally.1}/{tally.2}{gone}"
    })
}

// The rows that a bush should have.
fn expected_bush_rows(bush: BushId, habitat: Habitat) -> List<Text> {
  var rows = List<(Int, Text)>()
  for patch in 0..patch_count {
    var fragments = 0, recent = 0, harmful = 0
    for item in habitat.harvest.pile(:patch(patch)).items {
      if origin.bush_of(item.fragment.origin) != bush { continue }
      fragments += 1
      if habitat.now - item.spot.since < 1000 { recent += 1 }
      if sap.is_harmful(item.fragment.sap) { harmful += 1 }
    }

    if fragments == 0 { continue }
    failing = if habitat.fungi[patch].is_failing() { " failing" } else { "" }
    place = rows.count(row => row.0 >= fragments)
    rows.insert(place, (fragments, "{patch + 1}: {fragments}/{recent}/{harmful}{failing}"))
  }

  rows.map(row => row.1)
}

test "every card is true, whichever bushes are planted, spoiled, cured or pulled up" {
  set_time_limit(2m)
  var dice = Dice(u32(each(1..=6))), session = Session.opening()
  var names: List<Text> = ["Rose 1", "Amber 1", "Azure 1", "Lime 1", "Lime 2", "Violet 1"]
  var failing = 0, pulled_up = 0
  places = session.world.habitat.bushes.values().map(bush => bush.at)
  for _ in 0..100 {
    tool = if dice.chance(0.2) { Tool.clear } else { :plant(Species.all[dice.below(5)]) }
    if dice.chance(0.4) and session.tap(tool, places[dice.below(6)]) is :plant(species, _) {
      names.push("{species.label} {names.count(name => name.starts_with(species.label)) + 1}")
    }

    watch(edit session, 2)
    habitat = session.world.habitat
    for patch in 0..patch_count {
      card = about_patch(:patch(patch), session)
      expect written(card.rows) == expected_rows(patch, habitat, names)
      expect (card.shares is not none) == habitat.fungi[patch].is_failing()
      for mark in card.marks {
        expect any id, bush in habitat.bushes { names[Int(id)] == mark.name and bush.at == mark.at }
      }

      gone = written(card.rows).count(row => row.ends_with("pulled up"))
      expect card.marks.size == card.rows.size - gone
      pulled_up += gone
      if card.shares is not none { failing += 1 }
    }

    var counted = 0
    for id, name in names {
      card = bush_card.of(BushId(id), session)
      expect card.name == name and written(card.rows) == expected_bush_rows(BushId(id), habitat)
      counted += card.rows.sum(row => row.fragments)
    }

    // No fragment in the garden is on two bushes' cards, or on none.
    beds = List.filled_by(patch_count, patch => habitat.harvest.pile(:patch(patch)).items.size)
    expect counted == beds.sum()
  }

  expect failing > 0 and pulled_up > 0 and names.size > 6
}
