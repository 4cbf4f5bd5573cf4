import shading { vec2 }
import ../rules/fungus { added }
import ../rules/suspicion { show_failing }
import ./dice { Dice }

test "a suspicion passes between ants who touch, and no farther" {
  var dice = Dice(1), gossip = Gossip(), suspicions = Suspicions()
  var ants = List<Ant>()
  for id, offset in [vec2(0.5, 0.5), vec2(1.5, 1), vec2(4, 0.5)] {
    ants.push(Ant { ..Ant(id, edit dice), at: land.nest + offset })
  }

  show_failing(edit suspicions, 0, added(20, :rose, true))
  for now in 0..200 { gossip.spread(ants, edit suspicions, now) }
  expect ants.map(ant => Int(suspicions.strength(ant.id, :rose))) == [150, 131, 0]
}

// Each ant has her own moment to talk, and on tick 120 only ant 0 does.
test "both ants hear the other's news in one meeting, at home or on a trail" {
  var dice = Dice(1), gossip = Gossip(), suspicions = Suspicions()
  at = each(land.nest + 0.5, vec2(160.5, 60.5))
  ants = [Ant { ..Ant(0, edit dice), at }, Ant { ..Ant(1, edit dice), at: at + vec2(1, 0) }]
  gossip.spread(ants, edit suspicions, 1)

  show_failing(edit suspicions, 0, added(20, :rose, true))
  show_failing(edit suspicions, 1, added(20, :amber, true))
  gossip.spread(ants, edit suspicions, 120)
  expect suspicions.strength(1, :rose) == 131 and suspicions.strength(0, :amber) == 131
}
