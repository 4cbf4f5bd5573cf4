// Where an aversion began. It's sealed, so an ant can pass it on but can't read or compare it, and
// package.stet lists the few that may call `follow`.
import ./fungus { Complaint }
import ./harvest { Lying, PatchId }
import ./origin { BushId }

// What lay in a patch on one tick, and the bushes that were standing then. Each fragment's sap and
// origin stay sealed, so taking one tells an ant nothing.
pub data Snapshot { patch: PatchId, time: Size, bed: List<Lying>, standing: List<BushId> }

// A gardener's visit to a failing patch. The page calls all of this a complaint.
pub data Examination { gardener: Int, snapshot: Snapshot, complaint: Complaint }

// The aversions that began with an examination share it, and it's freed with the last of them.
pub data Rumor { examination: Frozen<Examination>, tellings: Int }

pub sealed Thread

// A seal that holds a list can't be copied, but a Frozen of one can.
pub type Lead = Frozen<Thread<Rumor>>

pub fn begin(examination: Frozen<Examination>) -> Lead {
  claim identical(follow(result), Rumor { examination, tellings: 0 })

  Frozen.of(Thread(Rumor { examination, tellings: 0 }))
}

pub fn retold(lead: Lead) -> Lead {
  claim identical(follow(result).examination, follow(lead).examination)
  claim follow(result).tellings == follow(lead).tellings + 1

  heard = reveal lead.value
  Frozen.of(Thread(Rumor { ..heard, tellings: heard.tellings + 1 }))
}

pub fn follow(lead: Lead) -> Rumor { reveal lead.value }
