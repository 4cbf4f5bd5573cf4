// Where an aversion began. It's sealed, so an ant can pass it on but can't read or compare it, and
// package.stet lists the few that may call `follow`.
import ./fungus { Blame }
import ./harvest { Lying, PatchId }
import ./origin { BushId }

// What lay in a patch on one tick, and the bushes that were standing then. Each fragment's sap and
// origin stay sealed, so taking one tells an ant nothing.
pub data Snapshot { patch: PatchId, time: Size, bed: List<Lying>, standing: List<BushId> }

// A failing patch as a gardener found it, and what she blamed.
pub data Complaint { gardener: Int, snapshot: Snapshot, blame: Blame }

// The aversions that began with a complaint share it, and it's freed with the last of them.
pub data Rumor { complaint: Frozen<Complaint>, tellings: Int }

pub sealed Thread

// A seal that holds a list can't be copied, but a Frozen of one can.
pub type Lead = Frozen<Thread<Rumor>>

pub fn begin(complaint: Frozen<Complaint>) -> Lead {
  claim identical(follow(result), Rumor { complaint, tellings: 0 })

  Frozen.of(Thread(Rumor { complaint, tellings: 0 }))
}

pub fn retold(lead: Lead) -> Lead {
  claim identical(follow(result).complaint, follow(lead).complaint)
  claim follow(result).tellings == follow(lead).tellings + 1

  heard = reveal lead.value
  Frozen.of(Thread(Rumor { ..heard, tellings: heard.tellings + 1 }))
}

pub fn follow(lead: Lead) -> Rumor { reveal lead.value }
