// What the viewer is told about a bush, and the patches that it feeds.
import shading { Vec2 }
import ../rules/harvest { PatchId, patch_count }
import ../rules/origin { BushId }
import ../rules/sap
import ../rules/species { Species }
import ../world/bush { Bush }
import ../world/habitat { Habitat }
import ./counting { Heading, Row, bush_row, counts_bush, fragments_from, largest_first }
import ./session { Session }

pub type Condition = harmful | wholesome | pulled_up | secret

// `at` is none once the bush has been pulled up.
pub data BushCard {
  name: Text,
  species: Species,
  at: Vec2?,
  time: Size,
  condition: Condition,
  rows: List<Row>,
}

// The patches that hold its fragments.
pub fn BushCard.patches(self) -> List<PatchId> {
  @rows.filter_map(row => if row.heading is :patch(patch, _) { patch } else { none })
}

spec fn is_true_of_its_patch(row: Row, bush: BushId, habitat: Habitat) -> Bool {
  :patch(patch, is_failing) = row.heading else return false
  counts_bush(row, bush, habitat.harvest.pile(:patch(patch)).items, habitat.now)
    and is_failing == habitat.fungi[patch].is_failing()
}

spec fn comes_before(one: Row, other: Row) -> Bool {
  :patch(patch, _) = one.heading else return false
  :patch(other_patch, _) = other.heading else return false
  one.fragments > other.fragments or (one.fragments == other.fragments and patch < other_patch)
}

pub fn of(bush: BushId, session: Session) -> BushCard {
  // Each row counts just this bush's fragments, and every patch that has any gets one, in order.
  claim every row in result.rows { is_true_of_its_patch(row, bush, session.world.habitat) }
  claim every k in 1..result.rows.size { comes_before(result.rows[k - 1], result.rows[k]) }
  claim every patch: PatchId {
    session.mystery is not none
      or fragments_from(bush, session.world.habitat.harvest.pile(:patch(patch)).items).is_empty()
      or any row in result.rows { row.heading is :patch(id, _) and id == patch }
  }

  claim (result.at is none) == not session.world.habitat.bushes.has(bush)
  claim if session.mystery is not none {
    result.condition == :secret and result.rows.is_empty()
  } else if session.world.habitat.bushes.get(bush) is some(it) {
    result.condition == if sap.is_harmful(it.sap) { :harmful } else { :wholesome }
  } else {
    result.condition == :pulled_up
  }

  habitat = session.world.habitat
  name = habitat.register.name_of(bush)
  standing: read Bush? = habitat.bushes.get(bush)
  is_secret = session.mystery is not none
  BushCard {
    name: name.text(),
    species: name.species,
    at: standing?.at,
    time: habitat.now,
    condition: match standing {
      _ if is_secret => :secret
      none => :pulled_up
      some(it) => if sap.is_harmful(it.sap) { :harmful } else { :wholesome }
    },
    rows: if is_secret { [] } else { rows_by_patch(bush, habitat) },
  }
}

fn rows_by_patch(bush: BushId, habitat: Habitat) -> List<Row> {
  largest_first(List.filled_by(patch_count, patch => {
    heading = Heading.patch(patch, habitat.fungi[patch].is_failing())
    bush_row(heading, bush, habitat.harvest.pile(:patch(patch)).items, habitat.now)
  }))
}
