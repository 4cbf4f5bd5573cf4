// What the viewer is told about a patch, as it is now or as a gardener once found it, and about a
// bush.
import fields
import shading { Vec2 }
import ../rules/fungus { Blame, incubation, is_recent, is_ripe_harm, is_under_five_hours_old }
import ../rules/harvest { Lying, PatchId, patch_count }
import ../rules/origin { BushId }
import ../rules/register { Register }
import ../rules/rumor { Complaint, Snapshot }
import ../rules/sap
import ../rules/species { Species }
import ../world/bush { Bush }
import ../world/habitat { Habitat }
import ./session { Session }

pub type Subject = patch(PatchId) | complaint(Frozen<Complaint>) | bush(BushId)
pub type Card = patch(PatchCard) | bush(BushCard)

pub fn of(subject: Subject, session: Session) -> Card {
  // In a mystery, nothing on a card can depend on a fragment's bush or harm, since neither is read.
  claim if session.mystery is not none {
    origin.bush_of never called and sap.is_harmful never called
  }

  claim if result is :patch(card) { card.is_secret == (session.mystery is not none) }
  claim if session.mystery is not none {
    match result {
      :patch(card) => card.marks.is_empty() and every row in card.rows { row.truth is none }
      :bush(card) => card.condition == :secret and card.rows.is_empty()
    }
  }

  habitat = session.world.habitat
  match subject {
    :patch(patch) => {
      snapshot = habitat.snapshot(patch)
      blame = habitat.fungi[patch].blame(snapshot.bed, snapshot.time)
      :patch(of_patch(snapshot, blame, false, session))
    }
    :complaint(complaint) =>
      :patch(of_patch(complaint.snapshot, copy complaint.blame, true, session))
    :bush(bush) => :bush(of_bush(bush, session))
  }
}

// ## A patch's card

// What a row has that no ant can see. `ripe` counts the harmful fragments that have lain there long
// enough to do harm.
pub data Truth { bush: BushId, harmful: Int, ripe: Int, is_pulled_up: Bool }

// One bush's fragments, or in a mystery one color's.
pub data Row { name: Text, species: Species, fragments: Int, recent: Int, truth: Truth? = none }
pub Row is fields.Fields

pub data Share { key species: Species, percent: Int }

// A bush to point out on the land.
pub data Mark { key name: Text, species: Species, at: Vec2 }

// `shares` are of the blame, and are none unless the patch is failing.
pub data PatchCard {
  patch: PatchId,
  time: Size,
  is_complaint: Bool,
  is_secret: Bool,
  shares: List<Share>?,
  rows: List<Row>,
  marks: List<Mark>,
}

fn of_patch(snapshot: Snapshot, blame: Blame?, is_complaint: Bool, session: Session) -> PatchCard {
  habitat = session.world.habitat
  is_secret = session.mystery is not none
  rows = if is_secret { rows_by_color(snapshot) } else { rows_by_bush(snapshot, habitat.register) }
  PatchCard {
    patch: snapshot.patch,
    time: snapshot.time,
    is_complaint,
    is_secret,
    shares: blame.map(it => shares_of(it)),
    rows,
    marks: rows.filter_map(row => mark(row, habitat)),
  }
}

// The chief suspect comes first.
fn shares_of(blame: Blame) -> List<Share> {
  Species.all
    .map(species => Share { species, percent: blame.share(species) })
    .filter(share => share.percent > 0)
    .sorted_by(share => -share.percent)
}

// The row counts just these fragments, of which there's at least one.
spec fn counts(row: Row, items: [Lying], time: Int) -> Bool {
  row.fragments == items.size > 0
    and row.recent == items.count(item => is_under_five_hours_old(item, time))
}

fn rows_by_color(snapshot: Snapshot) -> List<Row> {
  claim every row in result {
    items = snapshot.bed.filter(item => item.fragment.species == row.species)
    row.truth is none and counts(row, items, snapshot.time)
  }

  claim every item in snapshot.bed {
    any row in result { row.species == item.fragment.species }
  }

  largest_first(Species.all.map(species => color_row(species, snapshot)))
}

spec fn is_true_of_its_bush(row: Row, snapshot: Snapshot) -> Bool {
  truth = row.truth else return false
  items = snapshot.bed.filter(item => origin.bush_of(item.fragment.origin) == truth.bush)
  counts(row, items, snapshot.time)
    and truth.harmful == items.count(item => sap.is_harmful(item.fragment.sap))
    and truth.ripe == items.count(item => is_ripe_harm(item, snapshot.time))
    and truth.is_pulled_up == not snapshot.standing.has(truth.bush)
}

fn rows_by_bush(snapshot: Snapshot, register: Register) -> List<Row> {
  claim every row in result { is_true_of_its_bush(row, snapshot) }

  claim every item in snapshot.bed {
    bush = origin.bush_of(item.fragment.origin)
    if 0 <= Int(bush) < register.colors.size {
      any row in result { row.truth?.bush == bush }
    }
  }

  rows = List.filled_by(register.colors.size, id => bush_row(BushId(id), snapshot, register))
  prove every item in snapshot.bed {
    bush = origin.bush_of(item.fragment.origin)
    if 0 <= Int(bush) < rows.size {
      rows[Int(bush)].truth?.bush == bush and rows[Int(bush)].fragments > 0
    }
  }

  largest_first(rows)
}

// Rows that tie stay in the order that they came in.
fn largest_first(rows: [Row]) -> List<Row> {
  claim every k in 1..result.size { result[k - 1].fragments >= result[k].fragments }
  claim every row in rows { row.fragments <= 0 or result.has(row) }

  rows.filter(row => row.fragments > 0).sorted_by(row => -row.fragments)
}

fn color_row(species: Species, snapshot: Snapshot) -> Row {
  items = snapshot.bed.filter(item => item.fragment.species == species)
  Row {
    name: species.label,
    species,
    fragments: items.size,
    recent: items.count(item => is_recent(item, snapshot.time)),
  }
}

fn bush_row(bush: BushId, snapshot: Snapshot, register: Register) -> Row {
  claim result.fragments == 0 or is_true_of_its_bush(result, snapshot)

  items = snapshot.bed.filter(item => origin.bush_of(item.fragment.origin) == bush)
  name = register.name_of(bush)
  Row {
    name: name.text(),
    species: name.species,
    fragments: items.size,
    recent: items.count(item => is_recent(item, snapshot.time)),
    truth: Truth {
      bush,
      harmful: items.count(item => sap.is_harmful(item.fragment.sap)),
      ripe: items.count(item => is_ripe(item, snapshot.time)),
      is_pulled_up: not snapshot.standing.has(bush),
    },
  }
}

fn is_ripe(item: Lying, now: Size) -> Bool {
  claim result == is_ripe_harm(item, now)

  sap.is_harmful(item.fragment.sap) and item.spot.since <= now - incubation
}

// A bush that was standing at the time of a complaint may have gone since.
fn mark(row: Row, habitat: Habitat) -> Mark? {
  bush = try habitat.bushes.get(try row.truth?.bush)
  Mark { name: row.name, species: row.species, at: bush.at }
}

// The rows of the bushes that the harm came from.
fn culprits(rows: [Row]) -> List<Row> {
  rows.filter(row => row.truth is some(truth) and truth.ripe > 0)
}

// The rows of the bushes whose harmful fragments were all too new to have done any.
fn latecomers(rows: [Row]) -> List<Row> {
  rows.filter(row => row.truth is some(truth) and truth.harmful > 0 and truth.ripe == 0)
}

spec fn has_done_harm(row: Row, snapshot: Snapshot) -> Bool {
  any item in snapshot.bed {
    row.truth?.bush == origin.bush_of(item.fragment.origin) and is_ripe_harm(item, snapshot.time)
  }
}

// A bush is a culprit just if a harmful fragment of its own had lain there for two and a half
// hours, and then it's never excused.
pub proof fn culprits_have_done_harm(snapshot: Snapshot, register: Register) {
  spec rows = rows_by_bush(snapshot, register)
  claim every row in rows { culprits(rows).has(row) == has_done_harm(row, snapshot) }
  claim every row in latecomers(rows) { not has_done_harm(row, snapshot) }
}

// Which of a complaint's blamed colors had nothing harmful in the patch, which bushes had, and
// whether that had had time to do harm.
pub fn PatchCard.finding(self) -> Text? {
  claim if @is_secret { result is none }

  if @is_secret or not @is_complaint { return none }
  tainted = @rows.filter(row => row.truth is some(truth) and truth.harmful > 0)
  innocent = (try @shares).filter(share => not tainted.any(row => row.species == share.species))
  colors = in_words(List.filled_by(innocent.size, k => if k == 0 {
    innocent[k].species.label
  } else {
    innocent[k].species.name
  }))

  bushes = in_words(culprits(@rows).map(row => row.name))
  too_new = in_words(latecomers(@rows).map(row => "{row.name}'s"))
  if not too_new.is_empty() {
    cleared = if colors.is_empty() { "" } else { "{colors} had nothing harmful there. " }
    source = if bushes.is_empty() { "" } else { ", and the harm came from {bushes}" }
    return "{cleared}{too_new} harmful fragments were too new to have done harm{source}."
  }

  match (colors, bushes) {
    ("", "") => "Nothing harmful was left there."
    ("", _) => "No blamed color was innocent there, and the harm came from {bushes}."
    (_, "") => "{colors} had nothing harmful there, and by then no bush had."
    else => "{colors} had nothing harmful there, but {bushes} had."
  }
}

// Such as "a, b and c".
fn in_words(names: [Text]) -> Text {
  last = names.last() else return ""
  if names.size == 1 { last } else { "{names[..names.size - 1].join(", ")} and {last}" }
}

// ## A bush's card

pub type Condition = harmful | wholesome | pulled_up | secret

// One bush's fragments in one patch.
pub data Delivery {
  key patch: PatchId,
  fragments: Int,
  recent: Int,
  harmful: Int,
  is_failing: Bool,
}

pub Delivery is fields.Fields

// `at` is none once the bush has been pulled up.
pub data BushCard {
  name: Text,
  species: Species,
  at: Vec2?,
  time: Size,
  condition: Condition,
  rows: List<Delivery>,
}

spec fn fragments_from(bush: BushId, patch: PatchId, habitat: Habitat) -> [Lying] {
  habitat.harvest.pile(:patch(patch)).items
    .filter(item => origin.bush_of(item.fragment.origin) == bush)
}

spec fn is_true_of_its_patch(row: Delivery, bush: BushId, habitat: Habitat) -> Bool {
  items = fragments_from(bush, row.patch, habitat)
  row.fragments == items.size > 0
    and row.recent == items.count(item => is_under_five_hours_old(item, habitat.now))
    and row.harmful == items.count(item => sap.is_harmful(item.fragment.sap))
    and row.is_failing == habitat.fungi[row.patch].is_failing()
}

spec fn comes_before(one: Delivery, other: Delivery) -> Bool {
  one.fragments > other.fragments or (one.fragments == other.fragments and one.patch < other.patch)
}

fn of_bush(bush: BushId, session: Session) -> BushCard {
  // Each row counts just this bush's fragments, and every patch that has any gets one, in order.
  claim every row in result.rows { is_true_of_its_patch(row, bush, session.world.habitat) }
  claim every k in 1..result.rows.size { comes_before(result.rows[k - 1], result.rows[k]) }
  claim every patch: PatchId {
    session.mystery is not none
      or fragments_from(bush, patch, session.world.habitat).is_empty()
      or any row in result.rows { row.patch == patch }
  }

  // However many leaves its twins have sent, a bush is never blamed for a patch that it hasn't fed.
  claim every row in result.rows {
    any item in session.world.habitat.harvest.pile(:patch(row.patch)).items {
      origin.bush_of(item.fragment.origin) == bush
    }
  }

  claim (result.at is none) == not session.world.habitat.bushes.has(bush)
  claim if session.mystery is not none {
    result.condition == :secret and result.rows.is_empty()
  } else if session.world.habitat.bushes.get(bush) is some(it) {
    result.condition == if sap.is_harmful(it.sap) { :harmful } else { :wholesome }
  } else {
    result.condition == :pulled_up
  }

  habitat = session.world.habitat
  name = habitat.register.name_of(bush)
  standing: read Bush? = habitat.bushes.get(bush)
  is_secret = session.mystery is not none
  BushCard {
    name: name.text(),
    species: name.species,
    at: standing?.at,
    time: habitat.now,
    condition: match standing {
      _ if is_secret => :secret
      none => :pulled_up
      some(it) => if sap.is_harmful(it.sap) { :harmful } else { :wholesome }
    },
    rows: if is_secret { [] } else { deliveries(bush, habitat) },
  }
}

fn deliveries(bush: BushId, habitat: Habitat) -> List<Delivery> {
  List
    .filled_by(patch_count, patch => delivery(bush, patch, habitat))
    .filter(row => row.fragments > 0)
    .sorted_by(row => (-row.fragments, row.patch))
}

fn delivery(bush: BushId, patch: PatchId, habitat: Habitat) -> Delivery {
  bed = habitat.harvest.pile(:patch(patch)).items
  items = bed.filter(item => origin.bush_of(item.fragment.origin) == bush)
  Delivery {
    patch,
    fragments: items.size,
    recent: items.count(item => is_recent(item, habitat.now)),
    harmful: items.count(item => sap.is_harmful(item.fragment.sap)),
    is_failing: habitat.fungi[patch].is_failing(),
  }
}
