import ../rules/sap
import ./report
import ./session { Session }

test "just one bush is harmful, it has a twin, and the garden soon points to its color" {
  var (world, mystery) = set_up(u32(each(1..=6)))
  bushes = world.habitat.bushes
  expect bushes.keys().filter(id => bushes.get(id) is some(bush) and sap.is_harmful(bush.sap))
    == [mystery.culprit]

  species = bushes.get(mystery.culprit)?.species else panic("there's no culprit")
  expect bushes.count((_, bush) => bush.species == species) == 2

  world.run(75)
  expect world.shunning(species) > 30
}

test "nothing gives the culprit away until it's accused" {
  var session = Session.mysterious(1)
  id = session.mystery?.culprit else panic("there's no mystery")
  culprit = session.world.habitat.bushes.get(id) else panic("there's no culprit")
  (culprit_at, twin_at) = (culprit.at, twin_of(id, session))
  for _ in 0..1500 { session.step() }

  shown = report.of(session)
  expect shown.standings.all(
    it => it.verdict is "Trusted" | "Suspected" | "Shunned" | "Not planted"
  )
  expect shown.entries.size > 0 and shown.entries.all(entry => entry.aside == "")
  expect session.intent(:clear, culprit_at) == session.intent(:clear, twin_at)

  session.tap(:spoil, twin_at)
  expect session.mystery == Mystery { culprit: id, wrong_guesses: 1 }

  session.tap(:plant(:lime), culprit_at)
  expect session.mystery is none
  expect report.of(session).entries.any(entry => entry.aside == "They're right.")
}

fn twin_of(id: BushId, session: Session) -> Vec2 {
  bushes = session.world.habitat.bushes
  for other, bush in bushes {
    if other != id and bush.species == bushes.get(id)?.species { return bush.at }
  }

  panic("there's no twin")
}
