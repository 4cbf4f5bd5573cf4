import shading { vec2 }
import ../world/dice { Dice }
import ./clock { ticks_per_second }
import ./origin { BushId }
import ./harvest { Harvest, Leaf, Spot }

// Some fragments that were all added to a patch on one tick.
pub fn added(count: Int, species: Species, is_harmful: Bool, since: Int = 0) -> List<Lying> {
  var harvest = Harvest()
  for _ in 0..count {
    var leaf = Leaf(species)
    harvest.cut(0, edit leaf, BushId(0), sap.new(is_harmful), since)
    harvest.set_down(0, :patch(0), Spot { at: vec2(0, 0), angle: 0, since })
  }

  harvest.pile(:patch(0)).items
}

fn with_health(health: Health) -> Fungus { Fungus { veiled: veil.cover(health) } }

pub fn sickness_of(fungus: Fungus) -> Int { fungus.health().sickness }

// How a failing patch that held these fragments would share out the blame.
pub fn blame_for(bed: [Lying], now: Size = 0) -> Blame {
  with_health(Health { sickness: 100 }).blame(bed, now)
    else panic("a failing patch always has a blame")
}

fn after_seconds(seconds: Int, bed: [Lying]) -> Fungus {
  var fungus = Fungus()
  for second in 0..seconds { fungus.digest(bed, second * ticks_per_second) }
  fungus
}

test "a harmful leaf seems perfectly good for two and a half hours" {
  (harmful, wholesome) = (added(30, :rose, true), added(30, :rose, false))
  expect after_seconds(25, harmful).health() == after_seconds(25, wholesome).health()
  expect after_seconds(35, harmful).is_failing()
  expect after_seconds(35, wholesome).health().sickness == 0
}

test "harm begins on the very tick that two and a half hours are up" {
  var fungus = Fungus()
  fungus.digest(added(30, :rose, true), 499)
  expect fungus.health().sickness == 0

  fungus.digest(added(30, :rose, true), 500)
  expect fungus.health().sickness > 0
}

test "a patch swells when it's fed, and dwindles when it isn't" {
  expect after_seconds(30, added(40, :lime, false)).health().bulk == 100
  expect after_seconds(90, []).health().bulk < 35
}

test "the blame goes by shares of what's recent, and not by guilt" {
  spent = added(10, :azure, true, since: 0)
  bed = spent + added(5, :rose, true, since: 600) + added(15, :amber, false, since: 900)
  blame = blame_for(bed, now: 1000)
  expect Species.all.map(species => blame.share(species)) == [0, 75, 25, 0, 0]
}

test "one scrap in an empty patch gets little of the blame" {
  expect blame_for(added(1, :lime, false)).share(:lime) == 5
}

test "a fragment is blamed until the very tick that five hours are up" {
  expect blame_for(added(20, :rose, true), now: 999).share(:rose) == 100
  expect blame_for(added(20, :rose, true), now: 1000).share(:rose) == 0
}

test "a full patch blames by the same shares, whichever of its colors is harmful" {
  (is_rose_harmful, is_amber_harmful) = (each(false, true), each(false, true))
  blame = blame_for(added(20, :rose, is_rose_harmful) + added(60, :amber, is_amber_harmful))
  expect Species.all.map(species => blame.share(species)) == [0, 75, 25, 0, 0]
}

// Another patch that's failing just if this one is, and is otherwise as the dice fall.
pub fn lookalike(fungus: Fungus, edit dice: Dice) -> Fungus {
  loop {
    sickness = if dice.chance(0.3) { 0 } else { dice.below(101) }
    other = with_health(Health { sickness, bulk: 20 + dice.below(81) })
    if other.is_failing() == fungus.is_failing() { return other }
  }
}
