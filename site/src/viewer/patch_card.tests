import shading { vec2 }
import ../helpers/cards { about_patch, blame_of, blamed, marks_of, opened_by, watch, written }
import ../helpers/places { amber_bush, lime_bush, rose_bush, second_lime_bush, violet_bush }
import ../rules/clock
import ../rules/harvest { Leaf, Spot }
import ../rules/sap
import ../world/land
import ./card { Subject }
import ./finding
import ./tracing

test "the patches are numbered round the inner ring, and then the outer" {
  (number, at) = each(
    (1, vec2(106, 60)),
    (3, vec2(93, 71)),
    (4, vec2(86, 64)),
    (12, vec2(113, 54)),
    (13, vec2(115, 63)),
    (18, vec2(79, 70)),
  )
  expect (land.patch_center(number - 1) - at).length() < 0.71
}

test "as the page opens, a card has each bush's fragments, and no blame" {
  session = Session.opening()
  (first, seventh) = (about_patch(:patch(0), session), about_patch(:patch(6), session))
  expect written(first.rows) == ["Rose 1 67/67/44", "Amber 1 19/19/0"] and first.shares is none
  expect written(seventh.rows) == ["Violet 1 6/6/0", "Lime 2 4/4/0", "Lime 1 1/1/0"]
  expect seventh.marks.map(mark => (mark.name, mark.at))
    == [("Violet 1", violet_bush), ("Lime 2", second_lime_bush), ("Lime 1", lime_bush)]
  expect about_patch(:patch(17), session).rows.is_empty()
}

test "a row outlasts its bush's cure and its pulling up, and a new bush there has a new name" {
  var session = Session.opening()
  session.tap(:spoil, rose_bush)
  expect written(about_patch(:patch(0), session).rows)[0] == "Rose 1 67/67/44"

  session.tap(:clear, rose_bush)
  pulled = about_patch(:patch(0), session)
  expect written(pulled.rows) == ["Rose 1 67/67/44 pulled up", "Amber 1 19/19/0"]
  expect marks_of(pulled) == ["Amber 1"]

  session.tap(:plant(:rose), rose_bush)
  expect session.world.habitat.register.name_of(BushId(6)).text() == "Rose 2"
  expect about_patch(:patch(0), session) == pulled
}

// A snapshot on tick 1000, given each fragment's bush, when it was added and whether it's harmful.
fn snapshot_of(fragments: [(Int, Int, Bool)], register: Register) -> Snapshot {
  var habitat = Habitat(1)
  for (bush, since, is_harmful) in fragments {
    var leaf = Leaf(register.colors[bush])
    habitat.harvest.cut(0, edit leaf, BushId(bush), sap.new(is_harmful), 0)
    habitat.harvest.set_down(0, :patch(0), Spot { at: land.nest, angle: 0, since })
  }

  habitat.now = 1000
  habitat.snapshot(0)
}

// The rows of such a patch, in a garden whose bushes have these colors.
pub fn rows_for(fragments: [(Int, Int, Bool)], colors: [Species]) -> List<Row> {
  var register = Register()
  for species in colors { _ = register.add(species) }
  rows_by_bush(snapshot_of(fragments, register), register)
}

test "a tie goes to the bush that was planted first, or in a mystery to the panel's order" {
  var register = Register()
  for species in [Species.azure, :rose, :lime, :rose] { _ = register.add(species) }
  added = [(3, 0), (2, 0), (2, 1), (1, 1), (0, 1), (0, 1)]
  snapshot = snapshot_of(added.map(((bush, since)) => (bush, since, false)), register)
  expect rows_by_bush(snapshot, register)
      .map(row => (row.heading.text(), row.fragments, row.recent))
    == [("Azure 1", 2, 2), ("Lime 1", 2, 1), ("Rose 1", 1, 1), ("Rose 2", 1, 0)]
  expect rows_by_color(snapshot).map(row => (row.heading.text(), row.fragments, row.recent))
    == [("Lime", 2, 1), ("Rose", 2, 1), ("Azure", 2, 2)]
}

// ## Complaints

test "the entry that blames the rose opens the complaint behind it" {
  var session = Session.opening()
  entry = blamed(:rose, edit session)
  card = opened_by(entry, session)
  expect entry.time == "Day 1, 12:40" and entry.text.starts_with("Patch 12 ")
  expect card.patch == 11 and clock.time_of(card.time) == "Day 1, 12:40"
  expect written(card.rows) == ["Rose 1 66/65/48", "Amber 1 17/17/0"]
  expect blame_of(card) == ["rose 80%", "amber 21%"]
  expect finding.of(card) == "Amber had nothing harmful there, but Rose 1 had."
}

test "the amber's complaint names the real culprit, and never changes" {
  var session = Session.opening()
  entry = blamed(:amber, edit session)
  card = opened_by(entry, session)
  expect entry.time == "Day 1, 15:00" and entry.text.starts_with("Patch 3 ") and card.patch == 2
  expect written(card.rows)
    == ["Amber 1 21/21/0", "Azure 1 19/19/0", "Rose 1 13/13/13", "Lime 1 2/1/0"]
  expect blame_of(card) == ["amber 39%", "azure 36%", "rose 25%", "lime 2%"]
  expect finding.of(card) == "Amber, azure and lime had nothing harmful there, but Rose 1 had."

  watch(edit session, 210)
  expect clock.time_of(session.world.habitat.now) == "Day 2, 12:00"
  expect opened_by(blamed(:amber, edit session), session) == card
  expect Species.all.all(species => session.world.habitat.suspicions.evidence(species) == 0)

  // Only the marks, which are of the land as it is now, know that the rose has gone since.
  session.tap(:clear, rose_bush)
  later = opened_by(entry, session)
  expect PatchCard { ..later, marks: card.marks } == card
  expect marks_of(later) == ["Amber 1", "Azure 1", "Lime 1"]
}

test "a complaint says that a bush is pulled up if it was by then" {
  var session = Session.opening()
  session.tap(:clear, rose_bush)
  card = opened_by(blamed(:rose, edit session), session)
  expect written(card.rows)[0].starts_with("Rose 1")
    and written(card.rows)[0].ends_with("pulled up")
  expect marks_of(card) == ["Amber 1"]
}

// What the panel's link opens, which says how many shun amber because of the patch with this
// number.
fn amber_complaint(foragers: Int, number: Int, session: Session) -> Subject {
  cause = tracing.causes(:amber, session.world).first_where(it => it.patch == number - 1)
    else panic("no forager shuns amber because of that patch")
  expect cause.foragers == foragers
  :complaint(cause.complaint)
}

test "a complaint doesn't say that harm came from an amber that had only just been spoiled" {
  var spoiled = Session.opening(), left_alone = Session.opening()
  watch(edit spoiled, 20)
  spoiled.tap(:spoil, amber_bush)
  watch(edit spoiled, 36)
  card = about_patch(amber_complaint(1, 13, spoiled), spoiled)
  expect written(card.rows) == ["Amber 1 62/49/2", "Rose 1 17/14/17"]
  expect finding.of(card)
    == "Amber 1's harmful fragments were too new to have done harm, and the harm came from Rose 1."

  watch(edit left_alone, 56)
  same = about_patch(amber_complaint(1, 13, left_alone), left_alone)
  expect same.time == card.time and clock.time_of(card.time) == "Day 1, 17:30"
  expect finding.of(same) == "Amber had nothing harmful there, but Rose 1 had."
}

test "fragments that were too new stay so in their complaint, and a later one has them do harm" {
  var session = Session.opening()
  session.tap(:spoil, amber_bush)
  watch(edit session, 40)
  early = amber_complaint(32, 3, session)
  card = about_patch(early, session)
  expect written(card.rows) == ["Amber 1 21/20/4", "Azure 1 19/19/0", "Rose 1 13/13/13"]
  expect finding.of(card)
    == "Azure had nothing harmful there. Amber 1's harmful fragments were too new to have done harm, and the harm came from Rose 1."

  watch(edit session, 20)
  expect about_patch(early, session) == card

  later = about_patch(amber_complaint(264, 4, session), session)
  expect written(later.rows) == ["Amber 1 29/26/16", "Rose 1 12/7/12", "Azure 1 1/0/0"]
  expect finding.of(later)
    == "No blamed color was innocent there, and the harm came from Amber 1 and Rose 1."
}
