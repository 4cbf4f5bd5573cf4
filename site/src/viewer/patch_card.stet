// What the viewer is told about a patch, as it is now or as a gardener once found it.
import shading { Vec2 }
import ../rules/fungus { Blame, is_ripe_harm }
import ../rules/harvest { PatchId }
import ../rules/origin { BushId }
import ../rules/register { Register }
import ../rules/rumor { Snapshot }
import ../rules/species { Species }
import ../world/habitat { Habitat }
import ./counting { Heading, Row, bush_row, color_row, counts, counts_bush, largest_first }
import ./session { Session }

pub data Share { key species: Species, percent: Int }

// A bush to point out on the land.
pub data Mark { key name: Text, species: Species, at: Vec2 }

// `shares` are of the blame, and are none unless the patch is failing.
pub data PatchCard {
  patch: PatchId,
  time: Size,
  is_complaint: Bool,
  is_secret: Bool,
  shares: List<Share>?,
  rows: List<Row>,
  marks: List<Mark>,
}

pub fn of(snapshot: Snapshot, blame: Blame?, is_complaint: Bool, session: Session) -> PatchCard {
  habitat = session.world.habitat
  is_secret = session.mystery is not none
  rows = if is_secret { rows_by_color(snapshot) } else { rows_by_bush(snapshot, habitat.register) }
  PatchCard {
    patch: snapshot.patch,
    time: snapshot.time,
    is_complaint,
    is_secret,
    shares: blame.map(it => shares_of(it)),
    rows,
    marks: rows.filter_map(row => mark(row, habitat)),
  }
}

// The chief suspect comes first.
fn shares_of(blame: Blame) -> List<Share> {
  Species.all
    .map(species => Share { species, percent: blame.share(species) })
    .filter(share => share.percent > 0)
    .sorted_by(share => -share.percent)
}

// A bush that was standing at the time of a complaint may have gone since.
fn mark(row: Row, habitat: Habitat) -> Mark? {
  :bush(bush, name, _) = row.heading else return none
  Mark { name: name.text(), species: name.species, at: (try habitat.bushes.get(bush)).at }
}

// ## Its rows

spec fn is_true_of_its_color(row: Row, snapshot: Snapshot) -> Bool {
  :color(species) = row.heading else return false
  items = snapshot.bed.filter(item => item.fragment.species == species)
  row.harmful is none and counts(row, items, snapshot.time)
}

fn rows_by_color(snapshot: Snapshot) -> List<Row> {
  claim every row in result { is_true_of_its_color(row, snapshot) }
  claim every item in snapshot.bed {
    any row in result { row.heading == :color(item.fragment.species) }
  }

  largest_first(Species.all.map(species => color_row(species, snapshot.bed, snapshot.time)))
}

spec fn is_true_of_its_bush(row: Row, snapshot: Snapshot) -> Bool {
  :bush(bush, _, is_pulled_up) = row.heading else return false
  counts_bush(row, bush, snapshot.bed, snapshot.time)
    and is_pulled_up == not snapshot.standing.has(bush)
}

spec fn is_about(row: Row, bush: BushId) -> Bool { row.heading is :bush(id, _, _) and id == bush }

fn rows_by_bush(snapshot: Snapshot, register: Register) -> List<Row> {
  claim every row in result { is_true_of_its_bush(row, snapshot) }

  claim every item in snapshot.bed {
    bush = origin.bush_of(item.fragment.origin)
    if 0 <= Int(bush) < register.colors.size {
      any row in result { is_about(row, bush) }
    }
  }

  rows = List.filled_by(register.colors.size, id => {
    bush = BushId(id)
    heading = Heading.bush(bush, register.name_of(bush), not snapshot.standing.has(bush))
    bush_row(heading, bush, snapshot.bed, snapshot.time)
  })

  prove every item in snapshot.bed {
    bush = origin.bush_of(item.fragment.origin)
    if 0 <= Int(bush) < rows.size {
      is_about(rows[Int(bush)], bush) and rows[Int(bush)].fragments > 0
    }
  }

  largest_first(rows)
}

// ## Where the harm came from

// The rows of the bushes that the harm came from.
pub fn culprits(rows: [Row]) -> List<Row> {
  rows.filter(row => row.harmful is some(harmful) and harmful.ripe > 0)
}

// The rows of the bushes whose harmful fragments were all too new to have done any.
pub fn latecomers(rows: [Row]) -> List<Row> {
  rows.filter(row => row.harmful is some(harmful) and harmful.fragments > 0 and harmful.ripe == 0)
}

spec fn has_done_harm(row: Row, snapshot: Snapshot) -> Bool {
  any item in snapshot.bed {
    is_about(row, origin.bush_of(item.fragment.origin)) and is_ripe_harm(item, snapshot.time)
  }
}

// A bush is a culprit just if a harmful fragment of its own had lain there for two and a half
// hours, and then it's never excused.
pub proof fn culprits_have_done_harm(snapshot: Snapshot, register: Register) {
  spec rows = rows_by_bush(snapshot, register)
  claim every row in rows { culprits(rows).has(row) == has_done_harm(row, snapshot) }
  claim every row in latecomers(rows) { not has_done_harm(row, snapshot) }
}
