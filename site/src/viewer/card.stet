// The card that's open in the panel: a patch's, a complaint or a bush's.
import ../rules/harvest { PatchId }
import ../rules/origin { BushId }
import ../rules/rumor { Complaint }
import ../rules/sap
import ./bush_card { BushCard }
import ./patch_card { PatchCard }
import ./session { Session }

pub type Subject = patch(PatchId) | complaint(Frozen<Complaint>) | bush(BushId)
pub type Card = patch(PatchCard) | bush(BushCard)

pub fn of(subject: Subject, session: Session) -> Card {
  // In a mystery, nothing on a card can depend on a fragment's bush or harm, since neither is read.
  claim if session.mystery is not none {
    origin.bush_of never called and sap.is_harmful never called
  }

  claim if result is :patch(card) { card.is_secret == (session.mystery is not none) }
  claim if session.mystery is not none {
    match result {
      :patch(card) => card.marks.is_empty()
        and every row in card.rows { row.heading is :color(_) and row.harmful is none }
      :bush(card) => card.condition == :secret and card.rows.is_empty()
    }
  }

  habitat = session.world.habitat
  match subject {
    :patch(patch) => {
      snapshot = habitat.snapshot(patch)
      blame = habitat.fungi[patch].blame(snapshot.bed, snapshot.time)
      :patch(patch_card.of(snapshot, blame, false, session))
    }
    :complaint(complaint) =>
      :patch(patch_card.of(complaint.snapshot, copy complaint.blame, true, session))
    :bush(bush) => :bush(bush_card.of(bush, session))
  }
}
