import ../world/world { meadow }

// The entries about one color, oldest first, after some minutes of watching a world.
fn story_of(species: Species, take world: World, minutes: Int) -> List<Text> {
  var chronicle = Chronicle(), watched = world
  for _ in 0..minutes * 60 * ticks_per_second {
    watched.step()
    chronicle.observe(watched)
  }

  chronicle.entries.reversed()
    .filter(entry => entry.species == species)
    .map(entry => "{entry.text} {entry.aside}".trim())
}

test "left alone, the colony learns about the rose, forgets, and learns again" {
  expect story_of(:rose, World.opening(), 5)[..4] == [
    "A patch is failing, and the gardeners blame rose. They're right.",
    "Word has spread, and most foragers refuse rose.",
    "The colony has forgotten its fear of rose. It's as harmful as ever.",
    "A patch is failing, and the gardeners blame rose. They're right.",
  ]
}

test "the amber that came in with it is wrongly accused" {
  expect story_of(:amber, World.opening(), 2) == [
    "A patch is failing, and the gardeners blame amber. No amber bush is harmful.",
    "Word has spread, and most foragers refuse amber. It's doing no harm.",
  ]
}

test "a wholesome meadow has no story" { expect story_of(:rose, meadow().0, 2).is_empty() }
