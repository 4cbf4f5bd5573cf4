// Makes cards from a session, with no page, and writes them out.
import ../rules/clock { ticks_per_second }
import ../rules/species { Species }
import ../viewer/card { Subject }
import ../viewer/chronicle { Entry }
import ../viewer/counting { Row }
import ../viewer/patch_card { PatchCard }
import ../viewer/session { Session }

pub fn watch(edit session: Session, seconds: Int) {
  for _ in 0..seconds * ticks_per_second { session.step() }
}

// Each row's heading, and then its fragments / recent / harmful.
pub fn written(rows: [Row]) -> List<Text> {
  rows.map(row => {
    harmful = if row.harmful is some(it) { "/{it.fragments}" } else { "" }
    figures = "{row.fragments}/{row.recent}{harmful}"
    match row.heading {
      :bush(_, name, false) => "{name.text()} {figures}"
      :bush(_, name, true) => "{name.text()} {figures} pulled up"
      :color(species) => "{species.label} {figures}"
      :patch(patch, false) => "{patch + 1}: {figures}"
      :patch(patch, true) => "{patch + 1}: {figures} failing"
    }
  })
}

pub fn about_patch(subject: Subject, session: Session) -> PatchCard {
  :patch(found) = card.of(subject, session) else panic("it's a bush's card")
  found
}

pub fn blame_of(card: PatchCard) -> List<Text>? {
  card.shares.map(it => it.map(share => "{share.species.name} {share.percent}%"))
}

pub fn marks_of(card: PatchCard) -> List<Text> { card.marks.map(mark => mark.name) }

// Watches until the story first blames a color, and returns that entry.
pub fn blamed(species: Species, edit session: Session) -> Entry {
  loop {
    told = session.chronicle.entries.last_where(it => it.text.ends_with("blame {species.name}."))
    if told is some(entry) { return entry }
    session.step()
  }
}

pub fn opened_by(entry: Entry, session: Session) -> PatchCard {
  about_patch(:complaint(entry.complaint else panic("it opens nothing")), session)
}
