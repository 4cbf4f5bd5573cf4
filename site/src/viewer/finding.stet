// What a complaint finds: which of its blamed colors had nothing harmful in the patch, which bushes
// had, and whether that had had time to do harm.
import ../rules/register { Name }
import ../rules/species { Species }
import ./counting { Row }
import ./patch_card { PatchCard, culprits, latecomers }

pub fn of(card: PatchCard) -> Text? {
  claim if card.is_secret { result is none }

  if card.is_secret or not card.is_complaint { return none }
  (too_new, guilty) = (names_of(latecomers(card.rows)), names_of(culprits(card.rows)))
  tainted = (too_new + guilty).map(name => name.species)
  innocent = (try card.shares).map(share => share.species).filter(color => not tainted.has(color))
  sentences(innocent, too_new, guilty)
}

fn names_of(rows: [Row]) -> List<Name> {
  rows.filter_map(row => if row.heading is :bush(_, name, _) { name } else { none })
}

fn sentences(innocent: [Species], too_new: [Name], guilty: [Name]) -> Text {
  colors = in_words(List.filled_by(innocent.size, k => if k == 0 {
    innocent[k].label
  } else {
    innocent[k].name
  }))

  owners = in_words(too_new.map(name => "{name.text()}'s"))
  bushes = in_words(guilty.map(name => name.text()))
  cleared = "{colors} had nothing harmful there"
  excused = "{owners} harmful fragments were too new to have done harm"
  accused = "the harm came from {bushes}"
  match (innocent, too_new, guilty) {
    ([], [], []) => "Nothing harmful was left there."
    ([], [], _) => "No blamed color was innocent there, and {accused}."
    ([], _, []) => "{excused}."
    ([], _, _) => "{excused}, and {accused}."
    (_, [], []) => "{cleared}, and by then no bush had."
    (_, [], _) => "{cleared}, but {bushes} had."
    (_, _, []) => "{cleared}. {excused}."
    (_, _, _) => "{cleared}. {excused}, and {accused}."
  }
}

// Such as "a, b and c".
fn in_words(names: [Text]) -> Text {
  last = names.last() else return ""
  if names.size == 1 { last } else { "{names[..names.size - 1].join(", ")} and {last}" }
}
