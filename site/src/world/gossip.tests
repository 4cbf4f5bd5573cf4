import shading { vec2 }
import ../rules/fungus { added, complaint_about }
import ./dice { Dice }

test "a suspicion passes between ants who touch, and no farther" {
  var dice = Dice(1), gossip = Gossip(), suspicions = Suspicions()
  var ants = List<Ant>()
  for id, offset in [vec2(0.5, 0.5), vec2(1.5, 1), vec2(4, 0.5)] {
    ants.push(Ant { ..Ant(id, edit dice), at: land.nest + offset })
  }

  suspicions.witness(0, complaint_about(added(20, :rose, true)))
  for now in 0..200 { gossip.spread(ants, edit suspicions, now) }
  expect ants.map(ant => Int(suspicions.strength(ant.id, :rose))) == [150, 131, 0]
}
