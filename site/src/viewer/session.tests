import shading { vec2 }
import ../world/land

test "a tap plants a bush, the next spoils it, and the next cures it" {
  var session = Session(World(1))
  (at, id) = (vec2(30, 30), BushId(0))
  expect session.tap(:plant(:azure), at) == :plant(:azure, at)
  expect session.world.habitat.bushes.get(id)?.species == :azure and not session.is_harmful(id)

  session.tap(:plant(:lime), at + 5)
  expect session.is_harmful(id) and session.world.habitat.bushes.size == 1

  session.tap(:spoil, at - 5)
  expect not session.is_harmful(id)
  expect session.chronicle.entries.map(entry => entry.text)
    == ["You cured one azure bush.", "You spoiled one azure bush."]
}

test "clearing takes away just the stone or the bush that's tapped" {
  var session = Session(World(1))
  for at in [vec2(30, 30), vec2(160, 30)] { session.tap(:plant(:rose), at) }
  for at in [vec2(30, 100), vec2(160, 100)] { session.tap(:stone, at) }
  for at in [vec2(31, 31), vec2(161, 101), vec2(30, 70)] { session.tap(:clear, at) }
  expect session.world.habitat.stones == [vec2(30, 100)]
  expect session.world.habitat.bushes.keys() == [BushId(1)]
}

test "nothing can be put in the nest" {
  var session = Session(World(1))
  expect session.tap(each(Tool.stone, :plant(:lime)), land.nest) == :blocked(:nest)
  expect session.world.habitat.stones.is_empty() and session.world.habitat.bushes.size == 0
}
