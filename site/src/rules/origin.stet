// Which bush a fragment was cut from. It's sealed, so no other module can read it or even compare
// it, and package.stet lists the few that may call `bush_of`. No ant's code is among them.

// Bushes are numbered from 0 as they're planted. An id is never used again, so an ant can tell that
// her bush has gone.
pub type BushId = distinct Int

pub sealed Label

pub type Origin = Label<BushId>

pub fn new(bush: BushId) -> Origin {
  claim bush_of(result) == bush

  Label(bush)
}

pub fn bush_of(origin: Origin) -> BushId { reveal origin }
