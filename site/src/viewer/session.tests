import shading { vec2 }
import ../helpers/places { amber_bush, rose_bush }
import ../world/land

test "a tap plants a bush, the next spoils it, and the next cures it" {
  var session = Session(World(1))
  (at, id) = (vec2(30, 30), BushId(0))
  expect session.tap(:plant(:azure), at) == :plant(:azure, at)
  expect session.world.habitat.bushes.get(id)?.species == :azure and not session.is_harmful(id)

  session.tap(:plant(:lime), at + 5)
  expect session.is_harmful(id) and session.world.habitat.bushes.size == 1

  session.tap(:spoil, at - 5)
  expect not session.is_harmful(id)
  expect session.chronicle.entries.map(entry => entry.text)
    == ["You cured one azure bush.", "You spoiled one azure bush."]
}

test "clearing takes away just the stone or the bush that's tapped" {
  var session = Session(World(1))
  for at in [vec2(30, 30), vec2(160, 30)] { session.tap(:plant(:rose), at) }
  for at in [vec2(30, 100), vec2(160, 100)] { session.tap(:stone, at) }
  for at in [vec2(31, 31), vec2(161, 101), vec2(30, 70)] { session.tap(:clear, at) }
  expect session.world.habitat.stones == [vec2(30, 100)]
  expect session.world.habitat.bushes.keys() == [BushId(1)]
}

test "nothing can be put in the nest" {
  var session = Session(World(1))
  expect session.tap(each(Tool.stone, :plant(:lime)), land.nest) == :blocked(:nest)
  expect session.world.habitat.stones.is_empty() and session.world.habitat.bushes.size == 0
}

// The aside to the first entry that begins with these words.
fn aside_to(words: Str, edit session: Session) -> Text {
  loop {
    told = session.chronicle.entries.first_where(entry => entry.text.starts_with(words))
    if told is some(entry) { return entry.aside }
    session.step()
  }
}

test "a rose that's cured too late is rightly blamed for the leaves that it has already sent" {
  var session = Session.opening()
  expect session.tap(:spoil, rose_bush) == :cure(BushId(0))
  expect aside_to("Patch 12 is failing, and the gardeners blame rose", edit session)
    == "They're right."
  expect aside_to("Word has spread, and most foragers refuse rose", edit session) == ""
}

test "an amber that's spoiled just before it's blamed has done nothing yet" {
  var session = Session.opening()
  for _ in 0..500 { session.step() }
  expect session.tap(:spoil, amber_bush) == :spoil(BushId(1))
  expect aside_to("Patch 3 is failing, and the gardeners blame amber", edit session)
    == "No amber in the garden is harmful."
}

test "giving up keeps the viewer's changes, and each question names all that's at stake" {
  var session = Session.mysterious(1)
  expect Ending.all.map(ending => session.loss(ending)) == [:mystery, :mystery, :secret]

  session.tap(:stone, vec2(98, 120))
  expect Ending.all.map(ending => session.loss(ending))
    == [:garden_and_mystery, :garden_and_mystery, :secret]

  expect session.end(:give_up, true, 0) is none
  expect Ending.all.map(ending => session.loss(ending)) == [:garden, :garden, none]
}

test "inspecting every bush changes nothing, and the ants go on as in a garden that's left alone" {
  var inspected = Session.opening(), alone = World.opening()
  for _ in 0..200 {
    for id, bush in alone.habitat.bushes {
      expect inspected.tap(:inspect, bush.at) is :inspect_bush(tapped, _) and tapped == id
    }

    inspected.step()
    alone.step()
  }

  expect inspected.world.ants == alone.ants and inspected.loss(:start_over) is none
}
