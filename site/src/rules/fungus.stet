// One patch of the fungus. It's the only living thing that responds to a leaf's sap, and it takes
// hours to do so. All that a gardener can learn from it is a Complaint.
import ./clock { ticks_per_hour }
import ./harvest { Lying }
import ./sap
import ./species { Species }

// A harmful fragment does nothing until it has been in the patch for this long.
pub const incubation = ticks_per_hour * 5 / 2

// After this long a fragment is spent. Until then it's a recent addition.
pub const digestion = ticks_per_hour * 5

const failing_sickness = 44
const least_bulk = 20

// A few scraps are weak evidence, so blame is shared as if there were at least this many.
const fair_sample = 20

pub type Percent = Int where 0 <= it <= 100

// However long it's starved or poisoned, a little of the fungus survives.
pub type Bulk = Int where least_bulk <= it <= 100

pub type Fungus { pub readonly sickness: Percent = 0, pub readonly bulk: Bulk = 60 }

pub fn Fungus.new() -> Fungus {
  claim result.sickness == 0

  Fungus {}
}

pub fn Fungus.is_failing(self) -> Bool { @sickness >= failing_sickness }

pub fn is_recent(item: Lying, now: Size) -> Bool { item.spot.since > now - digestion }

// This is called once a second, with the fragments that lie in the patch.
pub fn Fungus.digest(edit self, bed: [Lying], now: Size) {
  spec ripe =
    bed.count(item => sap.is_harmful(item.fragment.sap) and now - item.spot.since >= incubation)

  // A patch sickens only from harmful leaves that have lain in it for hours, and mends without
  // them.
  claim if ripe == 0 { @sickness < old @sickness or @sickness == 0 }
  claim if ripe >= 25 { @sickness > old @sickness or @sickness == 100 }

  doses =
    bed.count(item => item.spot.since <= now - incubation and sap.is_harmful(item.fragment.sap))
  @sickness = (min(doses, 25) * 4).clamp(@sickness - 6, @sickness + 6).clamp(0, 100)

  meals = min(bed.count(item => is_recent(item, now)), 100)
  is_thriving = not @is_failing() and 30 + meals * 2 > @bulk
  @bulk = if is_thriving { min(@bulk + 2, 100) } else { max(@bulk - 1, least_bulk) }
}

// The color of each fragment that was recently added to a failing patch. Only `Fungus.complaint`
// can make one.
pub type Complaint { suspects: List<Species> }

// A color's share of the blame.
pub fn Complaint.blame(self, species: Species) -> Percent {
  claim (result > 0) == @suspects.has(species)

  (@suspects.count(suspect => suspect == species) * 100).ceil_div(max(@suspects.size, fair_sample))
}

pub fn Fungus.complaint(self, bed: [Lying], now: Size) -> Complaint? {
  claim (result is none) == not @is_failing()
  claim if @sickness == 0 { result is none }

  // The blame falls on every color that was recently added, guilty or not, and on no other.
  claim if result is some(complaint) {
    every species: Species {
      (complaint.blame(species) > 0) == any item in bed {
        item.fragment.species == species and now - item.spot.since < digestion
      }
    }
  }

  if not @is_failing() { return none }
  Complaint {
    suspects: bed.filter(item => is_recent(item, now)).map(item => item.fragment.species),
  }
}
