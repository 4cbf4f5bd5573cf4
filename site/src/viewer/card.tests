import shading { vec2 }
import ../helpers/places { amber_bush, lime_bush, rose_bush, second_lime_bush, violet_bush }
import ../rules/clock { ticks_per_second }
import ../rules/harvest { Leaf, Spot, patch_count }
import ../world/dice { Dice }
import ../world/land
import ./chronicle { Entry }
import ./session { Tool }
import ./tracing

pub fn watch(edit session: Session, seconds: Int) {
  for _ in 0..seconds * ticks_per_second { session.step() }
}

fn patch_card(subject: Subject, session: Session) -> PatchCard {
  :patch(card) = of(subject, session) else panic("it's a bush's card")
  card
}

// Its heading, and then its fragments / recent / harmful.
fn written(row: Row) -> Text {
  harmful = if row.harmful is some(it) { "/{it.fragments}" } else { "" }
  figures = "{row.fragments}/{row.recent}{harmful}"
  match row.heading {
    :bush(_, name, is_pulled_up) =>
      "{name.text()} {figures}{if is_pulled_up { " pulled up" } else { "" }}"
    :color(species) => "{species.label} {figures}"
    :patch(patch, is_failing) => "{patch + 1}: {figures}{if is_failing { " failing" } else { "" }}"
  }
}

pub fn rows_of(card: PatchCard) -> List<Text> { card.rows.map(written) }

pub fn blame_of(card: PatchCard) -> List<Text>? {
  card.shares.map(it => it.map(share => "{share.species.name} {share.percent}%"))
}

pub fn marks_of(card: PatchCard) -> List<Text> { card.marks.map(mark => mark.name) }

test "the patches are numbered round the inner ring, and then the outer" {
  (number, at) = each(
    (1, vec2(106, 60)),
    (3, vec2(93, 71)),
    (4, vec2(86, 64)),
    (12, vec2(113, 54)),
    (13, vec2(115, 63)),
    (18, vec2(79, 70)),
  )
  expect (land.patch_center(number - 1) - at).length() < 0.71
}

test "as the page opens, a card has each bush's fragments, and no blame" {
  session = Session.opening()
  (first, seventh) = (patch_card(:patch(0), session), patch_card(:patch(6), session))
  expect rows_of(first) == ["Rose 1 67/67/44", "Amber 1 19/19/0"] and first.shares is none
  expect rows_of(seventh) == ["Violet 1 6/6/0", "Lime 2 4/4/0", "Lime 1 1/1/0"]
  expect seventh.marks.map(mark => (mark.name, mark.at))
    == [("Violet 1", violet_bush), ("Lime 2", second_lime_bush), ("Lime 1", lime_bush)]
  expect patch_card(:patch(17), session).rows.is_empty()
}

test "a row outlasts its bush's cure and its pulling up, and a new bush there has a new name" {
  var session = Session.opening()
  session.tap(:spoil, rose_bush)
  expect rows_of(patch_card(:patch(0), session))[0] == "Rose 1 67/67/44"

  session.tap(:clear, rose_bush)
  pulled = patch_card(:patch(0), session)
  expect rows_of(pulled) == ["Rose 1 67/67/44 pulled up", "Amber 1 19/19/0"]
  expect marks_of(pulled) == ["Amber 1"]

  session.tap(:plant(:rose), rose_bush)
  expect session.world.habitat.register.name_of(BushId(6)).text() == "Rose 2"
  expect patch_card(:patch(0), session) == pulled
}

// A snapshot on tick 1000, given each fragment's bush, when it was added and whether it's harmful.
fn snapshot_of(fragments: [(Int, Int, Bool)], register: Register) -> Snapshot {
  var habitat = Habitat(1)
  for (bush, since, is_harmful) in fragments {
    var leaf = Leaf(register.colors[bush])
    habitat.harvest.cut(0, edit leaf, BushId(bush), sap.new(is_harmful), 0)
    habitat.harvest.set_down(0, :patch(0), Spot { at: land.nest, angle: 0, since })
  }

  habitat.now = 1000
  habitat.snapshot(0)
}

test "a tie goes to the bush that was planted first, or in a mystery to the panel's order" {
  var register = Register()
  for species in [Species.azure, :rose, :lime, :rose] { _ = register.add(species) }
  added = [(3, 0), (2, 0), (2, 1), (1, 1), (0, 1), (0, 1)]
  snapshot = snapshot_of(added.map(((bush, since)) => (bush, since, false)), register)
  expect rows_by_bush(snapshot, register)
      .map(row => (row.heading.text(), row.fragments, row.recent))
    == [("Azure 1", 2, 2), ("Lime 1", 2, 1), ("Rose 1", 1, 1), ("Rose 2", 1, 0)]
  expect rows_by_color(snapshot).map(row => (row.heading.text(), row.fragments, row.recent))
    == [("Lime", 2, 1), ("Rose", 2, 1), ("Azure", 2, 2)]
}

// The rows that a patch should have. `names` has each bush's, as the test itself counted them out.
fn expected_rows(patch: PatchId, habitat: Habitat, names: [Text]) -> List<Text> {
  var tallies = Map<Int, (Int, Int, Int)>()
  for item in habitat.harvest.pile(:patch(patch)).items {
    edit tally = tallies.get_or_insert(Int(origin.bush_of(item.fragment.origin)), (0, 0, 0))
    tally.0 += 1
    if habitat.now - item.spot.since < 1000 { tally.1 += 1 }
    if sap.is_harmful(item.fragment.sap) { tally.2 += 1 }
  }

  tallies
    .map((id, tally) => (id, tally))
    .sorted_by(((id, tally)) => (-tally.0, id))
    .map(((id, tally)) => {
      gone = if habitat.bushes.has(BushId(id)) { "" } else { " pulled up" }
      "{names[id]} {tally.0}/{tally.1}/{tally.2}{gone}"
    })
}

// The rows that a bush should have.
fn expected_deliveries(bush: BushId, habitat: Habitat) -> List<Text> {
  var rows = List<(Int, Text)>()
  for patch in 0..patch_count {
    var fragments = 0, recent = 0, harmful = 0
    for item in habitat.harvest.pile(:patch(patch)).items {
      if origin.bush_of(item.fragment.origin) != bush { continue }
      fragments += 1
      if habitat.now - item.spot.since < 1000 { recent += 1 }
      if sap.is_harmful(item.fragment.sap) { harmful += 1 }
    }

    if fragments == 0 { continue }
    failing = if habitat.fungi[patch].is_failing() { " failing" } else { "" }
    place = rows.count(row => row.0 >= fragments)
    rows.insert(place, (fragments, "{patch + 1}: {fragments}/{recent}/{harmful}{failing}"))
  }

  rows.map(row => row.1)
}

test "every card is true, whichever bushes are planted, spoiled, cured or pulled up" {
  set_time_limit(2m)
  var dice = Dice(u32(each(1..=6))), session = Session.opening()
  var names: List<Text> = ["Rose 1", "Amber 1", "Azure 1", "Lime 1", "Lime 2", "Violet 1"]
  var failing = 0, pulled_up = 0
  places = session.world.habitat.bushes.values().map(bush => bush.at)
  for _ in 0..100 {
    tool = if dice.chance(0.2) { Tool.clear } else { :plant(Species.all[dice.below(5)]) }
    if dice.chance(0.4) and session.tap(tool, places[dice.below(6)]) is :plant(species, _) {
      names.push("{species.label} {names.count(name => name.starts_with(species.label)) + 1}")
    }

    watch(edit session, 2)
    habitat = session.world.habitat
    for patch in 0..patch_count {
      card = patch_card(:patch(patch), session)
      expect rows_of(card) == expected_rows(patch, habitat, names)
      expect (card.shares is not none) == habitat.fungi[patch].is_failing()
      for mark in card.marks {
        expect any id, bush in habitat.bushes { names[Int(id)] == mark.name and bush.at == mark.at }
      }

      gone = rows_of(card).count(row => row.ends_with("pulled up"))
      expect card.marks.size == card.rows.size - gone
      pulled_up += gone
      if card.shares is not none { failing += 1 }
    }

    var counted = 0
    for id, name in names {
      card = of_bush(BushId(id), session)
      expect card.name == name and deliveries_of(card) == expected_deliveries(BushId(id), habitat)
      counted += card.rows.sum(row => row.fragments)
    }

    // No fragment in the garden is on two bushes' cards, or on none.
    beds = List.filled_by(patch_count, patch => habitat.harvest.pile(:patch(patch)).items.size)
    expect counted == beds.sum()
  }

  expect failing > 0 and pulled_up > 0 and names.size > 6
}

// ## Complaints

// Watches until the story first blames a color, and returns that entry.
pub fn blamed(species: Species, edit session: Session) -> Entry {
  loop {
    told = session.chronicle.entries.last_where(it => it.text.ends_with("blame {species.name}."))
    if told is some(entry) { return entry }
    session.step()
  }
}

pub fn opened_by(entry: Entry, session: Session) -> PatchCard {
  patch_card(:complaint(entry.complaint else panic("it opens nothing")), session)
}

test "the entry that blames the rose opens the complaint behind it" {
  var session = Session.opening()
  entry = blamed(:rose, edit session)
  card = opened_by(entry, session)
  expect entry.time == "Day 1, 12:40" and entry.text.starts_with("Patch 12 ")
  expect card.patch == 11 and clock.time_of(card.time) == "Day 1, 12:40"
  expect rows_of(card) == ["Rose 1 66/65/48", "Amber 1 17/17/0"]
  expect blame_of(card) == ["rose 80%", "amber 21%"]
  expect card.finding() == "Amber had nothing harmful there, but Rose 1 had."
}

test "the amber's complaint names the real culprit, and never changes" {
  var session = Session.opening()
  entry = blamed(:amber, edit session)
  card = opened_by(entry, session)
  expect entry.time == "Day 1, 15:00" and entry.text.starts_with("Patch 3 ") and card.patch == 2
  expect rows_of(card) == ["Amber 1 21/21/0", "Azure 1 19/19/0", "Rose 1 13/13/13", "Lime 1 2/1/0"]
  expect blame_of(card) == ["amber 39%", "azure 36%", "rose 25%", "lime 2%"]
  expect card.finding() == "Amber, azure and lime had nothing harmful there, but Rose 1 had."

  watch(edit session, 210)
  expect clock.time_of(session.world.habitat.now) == "Day 2, 12:00"
  expect opened_by(blamed(:amber, edit session), session) == card
  expect Species.all.all(species => session.world.habitat.suspicions.evidence(species) == 0)

  // Only the marks, which are of the land as it is now, know that the rose has gone since.
  session.tap(:clear, rose_bush)
  later = opened_by(entry, session)
  expect PatchCard { ..later, marks: card.marks } == card
  expect marks_of(later) == ["Amber 1", "Azure 1", "Lime 1"]
}

test "a complaint says that a bush is pulled up if it was by then" {
  var session = Session.opening()
  session.tap(:clear, rose_bush)
  card = opened_by(blamed(:rose, edit session), session)
  expect rows_of(card)[0].starts_with("Rose 1") and rows_of(card)[0].ends_with("pulled up")
  expect marks_of(card) == ["Amber 1"]
}

// What the panel's link opens, which says how many shun amber because of the patch with this
// number.
fn amber_complaint(foragers: Int, number: Int, session: Session) -> Subject {
  cause = tracing.causes(:amber, session.world).first_where(it => it.patch == number - 1)
    else panic("no forager shuns amber because of that patch")
  expect cause.foragers == foragers
  :complaint(cause.complaint)
}

test "a complaint doesn't say that harm came from an amber that had only just been spoiled" {
  var spoiled = Session.opening(), left_alone = Session.opening()
  watch(edit spoiled, 20)
  spoiled.tap(:spoil, amber_bush)
  watch(edit spoiled, 36)
  card = patch_card(amber_complaint(1, 13, spoiled), spoiled)
  expect rows_of(card) == ["Amber 1 62/49/2", "Rose 1 17/14/17"]
  expect card.finding()
    == "Amber 1's harmful fragments were too new to have done harm, and the harm came from Rose 1."

  watch(edit left_alone, 56)
  same = patch_card(amber_complaint(1, 13, left_alone), left_alone)
  expect same.time == card.time and clock.time_of(card.time) == "Day 1, 17:30"
  expect same.finding() == "Amber had nothing harmful there, but Rose 1 had."
}

test "fragments that were too new stay so in their complaint, and a later one has them do harm" {
  var session = Session.opening()
  session.tap(:spoil, amber_bush)
  watch(edit session, 40)
  early = amber_complaint(32, 3, session)
  card = patch_card(early, session)
  expect rows_of(card) == ["Amber 1 21/20/4", "Azure 1 19/19/0", "Rose 1 13/13/13"]
  expect card.finding()
    == "Azure had nothing harmful there. Amber 1's harmful fragments were too new to have done harm, and the harm came from Rose 1."

  watch(edit session, 20)
  expect patch_card(early, session) == card

  later = patch_card(amber_complaint(264, 4, session), session)
  expect rows_of(later) == ["Amber 1 29/26/16", "Rose 1 12/7/12", "Azure 1 1/0/0"]
  expect later.finding()
    == "No blamed color was innocent there, and the harm came from Amber 1 and Rose 1."
}

const suspects: List<Text> = ["Rose 1", "Rose 2", "Lime 1"]

// What a complaint finds that blames these colors, in a patch that has these suspects' fragments.
fn finding_in(blamed_colors: [Species], fragments: [(Int, Int, Bool)]) -> Text? {
  var register = Register()
  for species in [Species.rose, :rose, :lime] { _ = register.add(species) }
  PatchCard {
    patch: 0,
    time: 1000,
    is_complaint: true,
    is_secret: false,
    shares: blamed_colors.map(species => Share { species, percent: 50 }),
    rows: rows_by_bush(snapshot_of(fragments, register), register),
    marks: [],
  }.finding()
}

// The same, if these suspects have had harmful fragments there for hours.
fn finding_of(blamed_colors: [Species], harmful: [Int]) -> Text? {
  finding_in(blamed_colors, List.filled_by(3, bush => (bush, 1, harmful.has(bush))))
}

test finding_of {
  [:rose, :lime], [1] => "Lime had nothing harmful there, but Rose 2 had."
  [:rose], [2]        => "Rose had nothing harmful there, but Lime 1 had."
  [:rose, :lime], []  => "Rose and lime had nothing harmful there, and by then no bush had."
  [:rose], [0, 1, 2]  => "No blamed color was innocent there, and the harm came from Rose 1, Rose 2 and Lime 1."
  [], []              => "Nothing harmful was left there."
}

test "a complaint names no culprit if all that's harmful there is too new" {
  expect finding_in([:rose, :lime], [(1, 501, true), (2, 1000, true)])
    == "Rose 2's and Lime 1's harmful fragments were too new to have done harm."
}

type Suspect = Int where 0 <= it < 3

// Two and a half hours are 500 ticks.
table Age     | ticks: Int {
  fresh       | 0
  almost_ripe | 499
  just_ripe   | 500
  spent       | 1000
}

test "a complaint says of each bush just what its harmful fragments have had time to do" (
  bed: List<(Suspect, Age, Bool)>,
) {
  fragments = bed.map(((bush, age, is_harmful)) => (Int(bush), 1000 - age.ticks, is_harmful))
  finding = finding_in([:rose, :lime], fragments) else panic("it finds nothing")
  accused = finding.cut_text("the harm came from ").1 else finding.cut_text(", but ").1 else ""
  excused = if finding.contains("too new") { finding.cut_text("too new").0 } else { "" }
  for suspect, name in suspects {
    ages = bed.filter(it => it.0 == suspect and it.2).map(it => it.1.ticks)
    expect accused.contains(name) == ages.any(age => age >= 500)
    expect excused.contains(name) == (not ages.is_empty() and ages.all(age => age < 500))
  }

  cleared = if finding.contains("had nothing") { finding.cut_text("had nothing").0 } else { "" }
  expect cleared.contains("Rose") == not bed.any(it => it.0 < 2 and it.2)
  expect cleared.lower_ascii().contains("lime") == not bed.any(it => it.0 == 2 and it.2)
}

// ## A bush's card

const rose_1 = BushId(0)
const amber_1 = BushId(1)
const lime_1 = BushId(3)
const lime_2 = BushId(4)

const opening_rose_rows: List<Text> = [
  "1: 67/67/44", "12: 52/52/26", "13: 14/13/0", "2: 9/9/7", "3: 6/6/6", "4: 4/4/4",
]

fn deliveries_of(card: BushCard) -> List<Text> { card.rows.map(written) }

test "as the page opens, a bush's card has the patches that it feeds, and not its twin's" {
  session = Session.opening()
  rose = of_bush(rose_1, session)
  expect rose.name == "Rose 1" and rose.condition == :harmful and rose.at == rose_bush
  expect deliveries_of(rose) == opening_rose_rows

  (first, second) = (of_bush(lime_1, session), of_bush(lime_2, session))
  expect second.name == "Lime 2"
    and second.condition == :wholesome
    and second.at == second_lime_bush
  expect deliveries_of(second) == [
    "10: 81/76/0", "11: 80/78/0", "6: 56/56/0", "8: 11/10/0", "7: 4/4/0", "9: 2/2/0", "5: 1/1/0",
  ]
  expect first.name == "Lime 1" and first.at == lime_bush
  expect deliveries_of(first) == ["17: 49/47/0", "16: 46/46/0", "3: 3/3/0", "7: 1/1/0"]
}

test "a bush's rows say which patches are failing, and a tie goes to the lower number" {
  var session = Session.opening()
  watch(edit session, 40)
  amber = of_bush(amber_1, session)
  expect amber.name == "Amber 1" and amber.condition == :wholesome
  expect clock.time_of(amber.time) == "Day 1, 16:00"
  expect deliveries_of(amber) == [
    "2: 64/47/0", "13: 63/63/0", "4: 32/32/0 failing", "3: 20/18/0 failing", "6: 9/9/0",
    "12: 5/4/0 failing", "18: 5/5/0", "1: 1/0/0 failing", "11: 1/1/0",
  ]
}

test "a shunned bush's leaves dwindle to none, and it's still harmful" {
  var session = Session.opening()
  watch(edit session, 80)
  expect deliveries_of(of_bush(rose_1, session)) == ["13: 7/3/7"]

  watch(edit session, 20)
  rose = of_bush(rose_1, session)
  expect rose.rows.is_empty() and rose.condition == :harmful and rose.at == rose_bush
}

test "a cure changes a bush's condition at once, and its rows only as new leaves arrive" {
  (is_cured, condition, later) =
    each((true, Condition.wholesome, "13: 18/18/9"), (false, Condition.harmful, "13: 18/18/18"))
  var session = Session.opening()
  if is_cured { session.tap(:spoil, rose_bush) }
  rose = of_bush(rose_1, session)
  expect rose.condition == condition and deliveries_of(rose) == opening_rose_rows

  watch(edit session, 40)
  expect deliveries_of(of_bush(rose_1, session)).filter(row => row.starts_with("13:")) == [later]
}

test "a bush that's pulled up keeps its rows, and shares none with the next in its place" {
  var session = Session.opening()
  session.tap(:clear, rose_bush)
  session.tap(:plant(:rose), rose_bush)
  (pulled, next) = (of_bush(rose_1, session), of_bush(BushId(6), session))
  expect pulled.name == "Rose 1" and pulled.condition == :pulled_up and pulled.at is none
  expect deliveries_of(pulled) == opening_rose_rows
  expect next.name == "Rose 2" and next.condition == :wholesome and next.rows.is_empty()

  watch(edit session, 40)
  expect deliveries_of(of_bush(BushId(6), session)) == ["13: 3/3/0"]
}

test "in a mystery, a bush's card has no rows and no harm until the viewer gives up" {
  var session = Session.mysterious(12)
  bushes = session.world.habitat.bushes.keys()
  hidden = bushes.map(bush => of_bush(bush, session))
  expect hidden.size == 8 and hidden.all(card => card.condition == :secret and card.rows.is_empty())

  expect session.end(:give_up, true, 0) is none
  shown = bushes.map(bush => of_bush(bush, session))
  expect shown.filter(card => card.condition == :harmful).map(card => card.name) == ["Rose 1"]
  expect shown.all(card => not card.rows.is_empty())
}
