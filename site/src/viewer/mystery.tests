import ../helpers/cards { blame_of, blamed, marks_of, opened_by, written }
import ../rules/sap
import ../rules/clock
import ./finding
import ./report
import ./session { Session }

test "just one bush is harmful, it has a twin, and the garden soon points to its color" {
  var (world, mystery) = set_up(u32(each(1..=6)))
  bushes = world.habitat.bushes
  expect bushes.keys().filter(id => bushes.get(id) is some(bush) and sap.is_harmful(bush.sap))
    == [mystery.culprit]

  species = bushes.get(mystery.culprit)?.species else panic("there's no culprit")
  expect bushes.count((_, bush) => bush.species == species) == 2

  world.run(75)
  expect world.shunning(species) > 30
}

test "nothing gives the culprit away until it's accused" {
  var session = Session.mysterious(1)
  id = session.mystery?.culprit else panic("there's no mystery")
  culprit = session.world.habitat.bushes.get(id) else panic("there's no culprit")
  (culprit_at, twin_at) = (culprit.at, twin_of(id, session))
  for _ in 0..1500 { session.step() }

  shown = report.of(session)
  expect shown.standings.all(
    it => it.verdict is "Trusted" | "Suspected" | "Shunned" | "Not planted"
  )
  expect shown.entries.size > 0 and shown.entries.all(entry => entry.aside == "")
  expect session.intent(:clear, culprit_at) == session.intent(:clear, twin_at)

  session.tap(:spoil, twin_at)
  expect session.mystery == Mystery { culprit: id, wrong_guesses: 1 }

  session.tap(:plant(:lime), culprit_at)
  expect session.mystery is none
  expect report.of(session).entries.any(entry => entry.aside == "They're right.")
}

fn twin_of(id: BushId, session: Session) -> Vec2 {
  bushes = session.world.habitat.bushes
  for other, bush in bushes {
    if other != id and bush.species == bushes.get(id)?.species { return bush.at }
  }

  panic("there's no twin")
}

test "the story begins by saying what to do, in the same words and no color whoever's the culprit" {
  entries = Session.mysterious(u32(each(1..=3))).chronicle.entries
  expect entries.map(entry => (entry.species is none, entry.text)) == [
    (
      true,
      "One bush is harmful. See which rivers feed the failing patches, then accuse it with the skull tool.",
    ),
  ]
}

test "a complaint shows only colors until the viewer gives up, and then it's shown in full" {
  var session = Session.mysterious(12)
  entry = blamed(:rose, edit session)
  expect session.chronicle.entries.size == 2
  expect entry.time == "Day 1, 12:30" and entry.text.starts_with("Patch 14 ")

  hidden = opened_by(entry, session)
  expect hidden.patch == 13 and clock.time_of(hidden.time) == "Day 1, 12:20"
  expect written(hidden.rows) == ["Rose 82/78"] and blame_of(hidden) == ["rose 100%"]
  expect hidden.marks.is_empty() and finding.of(hidden) is none

  expect session.end(:give_up, true, 0) is none
  expect session.chronicle.entries[0].text == "You gave up. The harmful bush was Rose 1."
  shown = opened_by(entry, session)
  expect written(shown.rows) == ["Rose 2 53/50/0", "Rose 1 29/28/23"]
    and marks_of(shown) == ["Rose 2", "Rose 1"]
  expect finding.of(shown) == "No blamed color was innocent there, and the harm came from Rose 1."
}
