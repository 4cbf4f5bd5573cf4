// Counts a patch's fragments into a card's rows. No other code may read a fragment's bush.
import fields
import ../rules/fungus { is_doing_harm, is_recent, is_ripe_harm, is_under_five_hours_old }
import ../rules/harvest { Lying, PatchId, patch_number }
import ../rules/origin { BushId }
import ../rules/register { Name }
import ../rules/sap
import ../rules/species { Species }

// A patch's card has a row for each bush, or in a mystery for each color. A bush's card has one for
// each patch.
pub type Heading =
  | bush(id: BushId, name: Name, is_pulled_up: Bool)
  | color(Species)
  | patch(id: PatchId, is_failing: Bool)

pub fn Heading.text(self) -> Text {
  match self {
    :bush(_, name, _) => name.text()
    :color(species) => species.label
    :patch(patch, _) => "Patch {patch_number(patch)}"
  }
}

// `ripe` counts those that have lain there long enough to do harm.
pub data Harmful { fragments: Int, ripe: Int }

// One bush's fragments in one patch, or one color's. A color's row says nothing of harm.
pub data Row { heading: Heading, fragments: Int, recent: Int, harmful: Harmful? = none }
pub Row is fields.Fields

// The row counts just these fragments, of which there's at least one.
pub spec fn counts(row: Row, items: [Lying], now: Int) -> Bool {
  row.fragments == items.size > 0
    and row.recent == items.count(item => is_under_five_hours_old(item, now))
}

pub spec fn fragments_from(bush: BushId, bed: [Lying]) -> [Lying] {
  bed.filter(item => origin.bush_of(item.fragment.origin) == bush)
}

pub spec fn counts_bush(row: Row, bush: BushId, bed: [Lying], now: Int) -> Bool {
  harmful = row.harmful else return false
  items = fragments_from(bush, bed)
  counts(row, items, now)
    and harmful.fragments == items.count(item => sap.is_harmful(item.fragment.sap))
    and harmful.ripe == items.count(item => is_ripe_harm(item, now))
}

fn row_of(heading: Heading, items: [Lying], now: Size) -> Row {
  Row { heading, fragments: items.size, recent: items.count(item => is_recent(item, now)) }
}

pub fn color_row(species: Species, bed: [Lying], now: Size) -> Row {
  row_of(:color(species), bed.filter(item => item.fragment.species == species), now)
}

pub fn bush_row(heading: Heading, bush: BushId, bed: [Lying], now: Size) -> Row {
  claim result.heading == heading and result.fragments == fragments_from(bush, bed).size
  claim result.fragments == 0 or counts_bush(result, bush, bed, now)

  items = bed.filter(item => origin.bush_of(item.fragment.origin) == bush)
  harmful = Harmful {
    fragments: items.count(item => sap.is_harmful(item.fragment.sap)),
    ripe: items.count(item => is_doing_harm(item, now)),
  }

  Row { ..row_of(heading, items, now), harmful }
}

// Empty rows are left out, and those that tie stay in the order that they came in.
pub fn largest_first(rows: [Row]) -> List<Row> {
  claim every k in 1..result.size { result[k - 1].fragments >= result[k].fragments }
  claim every row in rows { row.fragments <= 0 or result.has(row) }

  rows.filter(row => row.fragments > 0).sorted_by(row => -row.fragments)
}
