// Follows aversions back to the complaints that began them.
import ../rules/harvest { PatchId, patch_count }
import ../rules/rumor { Complaint }
import ../rules/species { Species }
import ../rules/suspicion { Holder, Suspicions, refuse_heap }
import ../world/world { World }

// An aversion, with its lead unsealed.
pub data Trace { strength: Int, complaint: Frozen<Complaint>, tellings: Int }

pub fn of(holder: Holder, species: Species, suspicions: Suspicions) -> Trace? {
  aversion = suspicions.aversion(holder, species)
  heard = rumor.follow(try aversion.lead)
  Trace { strength: aversion.strength, complaint: heard.complaint, tellings: heard.tellings }
}

// A tie goes to the later complaint. Within a tick, the gardeners take their turns in order.
fn strongest(traces: [Trace]) -> Trace? {
  claim (result is none) == traces.is_empty()
  claim if result is some(best) {
    every other in traces {
      other.strength < best.strength
        or (other.strength == best.strength
          and other.complaint.snapshot.time <= best.complaint.snapshot.time)
    }
  }

  traces.max_by(it => (it.strength, it.complaint.snapshot.time, it.complaint.gardener))
}

// The complaint behind the strongest aversion to a color, whether that's an ant's or the heap's.
pub fn chief_complaint(species: Species, suspicions: Suspicions) -> Frozen<Complaint>? {
  traces = List.filled_by(refuse_heap + 1, holder => of(holder, species, suspicions))
  strongest(traces.filter_map(it => it))?.complaint
}

// How many foragers shun a color because of one patch, and the complaint behind the strongest of
// their aversions.
pub data Cause { key patch: PatchId, foragers: Int, complaint: Frozen<Complaint> }

// The patch that has the most foragers comes first, and in a tie the lower number.
pub fn causes(species: Species, world: World) -> List<Cause> {
  suspicions = world.habitat.suspicions
  traces = world.ants
    .filter(ant => not ant.is_gardener() and ant.shuns(species, suspicions))
    .filter_map(ant => of(ant.id, species, suspicions))
  List
    .filled_by(patch_count, patch => cause(patch, traces))
    .filter_map(it => it)
    .sorted_by(it => -it.foragers)
}

fn cause(patch: PatchId, traces: [Trace]) -> Cause? {
  from_here = traces.filter(it => it.complaint.snapshot.patch == patch)
  Cause { patch, foragers: from_here.size, complaint: (try strongest(from_here)).complaint }
}
