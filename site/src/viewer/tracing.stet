// Follows aversions back to the complaints that began them.
import ../rules/rumor { Examination }
import ../rules/species { Species }
import ../rules/suspicion { Holder, Suspicions, refuse_heap }

// An aversion, with its lead unsealed.
pub data Trace { strength: Int, examination: Frozen<Examination>, tellings: Int }

pub fn of(holder: Holder, species: Species, suspicions: Suspicions) -> Trace? {
  aversion = suspicions.aversion(holder, species)
  heard = rumor.follow(try aversion.lead)
  Trace { strength: aversion.strength, examination: heard.examination, tellings: heard.tellings }
}

// A tie goes to the later complaint. Within a tick, the gardeners take their turns in order.
fn strongest(traces: [Trace]) -> Trace? {
  traces.max_by(it => (it.strength, it.examination.snapshot.time, it.examination.gardener))
}

// The complaint behind the strongest aversion to a color, whether that's an ant's or the heap's.
pub fn chief_complaint(species: Species, suspicions: Suspicions) -> Frozen<Examination>? {
  traces = List.filled_by(refuse_heap + 1, holder => of(holder, species, suspicions))
  strongest(traces.filter_map(it => it))?.examination
}
