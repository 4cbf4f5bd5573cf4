import ../rules/harvest { Fragment, Place, patch_count }
import ../rules/sap
import ../world/dice { Dice }
import ../world/world { meadow }
import ./report
import ./session { Session }

// The entries about one color, oldest first, after some minutes of watching a world.
fn story_of(species: Species, take world: World, minutes: Int) -> List<Text> {
  var chronicle = Chronicle(), watched = world
  for _ in 0..minutes * 60 * ticks_per_second {
    watched.step()
    chronicle.observe(watched)
  }

  chronicle.entries.reversed()
    .filter(entry => entry.species == species)
    .map(entry => "{entry.text} {entry.aside}".trim())
}

test "left alone, the colony learns about the rose, forgets, and learns again" {
  expect story_of(:rose, World.opening(), 5)[..4] == [
    "Patch 12 is failing, and the gardeners blame rose. They're right.",
    "Word has spread, and most foragers refuse rose.",
    "The colony has forgotten its fear of rose. It's as harmful as ever.",
    "Patch 1 is failing, and the gardeners blame rose. They're right.",
  ]
}

test "the amber that came in with it is wrongly accused" {
  expect story_of(:amber, World.opening(), 2) == [
    "Patch 3 is failing, and the gardeners blame amber. No amber bush is harmful.",
    "Word has spread, and most foragers refuse amber. It's doing no harm.",
  ]
}

test "a wholesome meadow has no story" { expect story_of(:rose, meadow().0, 2).is_empty() }

test "the story and the verdicts are true, whichever bushes are spoiled, cured or pulled up" {
  set_time_limit(2m)
  var dice = Dice(u32(each(1..=20))), session = Session.opening()
  places = session.world.habitat.bushes.values().map(bush => bush.at)
  for _ in 0..240 {
    if dice.chance(0.12) {
      session.tap(if dice.chance(0.1) { :clear } else { :spoil }, places[dice.below(places.size)])
    }

    last = session.chronicle.entries[0].number
    for _ in 0..ticks_per_second { session.step() }
    shown = report.of(session)
    for entry in shown.entries {
      if entry.number > last { expect is_true(entry.aside, color_of(entry), session.world) }
    }

    for species in Species.all {
      expect is_true(shown.standings[Int(species)].verdict, species, session.world)
    }
  }
}

fn color_of(entry: Entry) -> Species { entry.species else panic("it's about no color") }

// Every fragment of a color that hasn't rotted.
fn fragments_of(species: Species, world: World) -> List<Fragment> {
  harvest = world.habitat.harvest
  places = [Place.ground, :heap] + List.filled_by(patch_count, patch => Place.patch(patch))
  lying = places.flat_map(place => harvest.pile(place).items.map(item => item.fragment))
  (lying + world.ants.filter_map(ant => harvest.load(ant.id))).filter(it => it.species == species)
}

// A fragment knows when it was cut, and what its bush's sap was then. The times sort as text.
test "what happened before the viewer came is dated as the leaves date it" {
  session = Session.opening()
  expect not session.chronicle.entries.is_empty()
  for entry in session.chronicle.entries {
    expect entry.text.ends_with("has turned harmful.")
    fragments = fragments_of(color_of(entry), session.world)
    last_good = fragments.filter(it => not sap.is_harmful(it.sap)).map(it => it.cut_on).max()
    first_bad = fragments.filter(it => sap.is_harmful(it.sap)).map(it => it.cut_on).min()
    expect clock.time_of(last_good else panic("it was never wholesome"))
      <= entry.time
      <= clock.time_of(first_bad else panic("it was never harmful"))
  }
}

test "every later entry has the time at which it came, and none is about something older" {
  set_time_limit(2m)
  seed = u32(each(0..=4))
  var dice = Dice(seed)
  var session = if seed == 0 { Session.opening() } else { Session.mysterious(seed) }
  expect Species.all.all(species => session.world.habitat.suspicions.evidence(species) == 0)

  places = session.world.habitat.bushes.values().map(bush => bush.at)
  var count = 0
  for _ in 0..90 * ticks_per_second {
    last = session.chronicle.entries.first()?.number else 0
    session.step()
    if dice.chance(0.005) { session.tap(:spoil, places[dice.below(places.size)]) }
    for entry in session.chronicle.entries.filter(it => it.number > last) {
      expect entry.time == clock.time_of(session.world.habitat.now)
      count += 1
    }
  }

  expect count > 3
}

// Words that aren't listed here count as false, so new ones have to be given their meaning.
fn is_true(words: Str, species: Species, world: World) -> Bool {
  habitat = world.habitat
  bushes = habitat.bushes.values().filter(bush => bush.species == species)
  is_on_a_bush = bushes.any(bush => sap.is_harmful(bush.sap))
  is_in_garden = List
    .filled_by(habitat.fungi.size, patch => habitat.harvest.pile(:patch(patch)).items)
    .flat_map(items => items)
    .any(item => item.fragment.species == species and sap.is_harmful(item.fragment.sap))
  is_innocent = not is_on_a_bush and not is_in_garden

  match words.replace(species.name, "X") {
    "" => true
    "They're right." => is_in_garden
    "No X in the garden is harmful." => not is_in_garden
    "No X bush is harmful." | "It's doing no harm." => is_innocent
    "It's as harmful as ever." => is_on_a_bush
    "Trusted" | "Wrongly suspected" | "Wrongly shunned" => is_innocent
    "Undetected" | "Suspected" | "Found out" => not is_innocent
    "Not planted" => bushes.is_empty()
    else => false
  }
}
