// One patch of the fungus. It's the only living thing that responds to a leaf's sap, and it takes
// hours to do so. All that a gardener can learn from it is whether it's failing, and its Blame.
import shading { mix }
import ./clock { ticks_per_hour }
import ./harvest { Lying }
import ./sap
import ./species { Species }
import ./veil { Veiled }

// A harmful fragment does nothing until it has been in the patch for this long.
const incubation = ticks_per_hour * 5 / 2

// After this long a fragment is spent. Until then it's a recent addition.
pub const digestion = ticks_per_hour * 5

const failing_sickness = 44
const least_bulk = 20

// A few scraps are weak evidence, so blame is shared as if there were at least this many.
const fair_sample = 20

pub type Percent = Int where 0 <= it <= 100

// However long it's starved or poisoned, a little of the fungus survives.
pub type Bulk = Int where least_bulk <= it <= 100

data Health { sickness: Percent = 0, bulk: Bulk = 60 }

pub type Fungus { veiled: Veiled<Health> }

pub fn Fungus.new() -> Fungus {
  claim result.health().sickness == 0

  Fungus { veiled: veil.cover(Health {}) }
}

fn Fungus.health(self) -> Health { veil.lift(@veiled) }

pub fn Fungus.is_failing(self) -> Bool { @health().sickness >= failing_sickness }

// A patch's health changes once a second, and its look glides after it. Both numbers go up to 1.
pub data Look { bulk: F32 = 0.6, sickness: F32 = 0 }

pub fn Fungus.next_look(self, last: Veiled<Look>) -> Veiled<Look> {
  (look, health) = (veil.lift(last), @health())
  veil.cover(Look {
    bulk: mix(look.bulk, F32(health.bulk) / 100, 0.04),
    sickness: mix(look.sickness, F32(health.sickness) / 100, 0.04),
  })
}

// The claims have their own words for README.md's hours, so a slip in a constant can't change both.
pub spec fn is_ripe_harm(item: Lying, now: Int) -> Bool {
  sap.is_harmful(item.fragment.sap) and (now - item.spot.since) * 60 >= 150 * ticks_per_hour
}

pub spec fn is_under_five_hours_old(item: Lying, now: Int) -> Bool {
  now - item.spot.since < 5 * ticks_per_hour
}

pub fn is_recent(item: Lying, now: Size) -> Bool {
  claim result == is_under_five_hours_old(item, now)

  item.spot.since > now - digestion
}

// It reads the sap, so package.stet lists the few that may call it.
pub fn is_doing_harm(item: Lying, now: Size) -> Bool {
  claim result == is_ripe_harm(item, now)

  item.spot.since <= now - incubation and sap.is_harmful(item.fragment.sap)
}

// A patch sickens only from harmful leaves that have lain in it for two and a half hours, and mends
// without them.
pub spec fn responds_to(bed: [Lying], now: Int, before: Fungus, after: Fungus) -> Bool {
  ripe = bed.count(item => is_ripe_harm(item, now))
  (was, is_now) = (before.health().sickness, after.health().sickness)
  (ripe > 0 or is_now < was or is_now == 0) and (ripe < 25 or is_now > was or is_now == 100)
}

// This is called once a second, with the fragments that lie in the patch.
pub fn Fungus.digest(edit self, bed: [Lying], now: Size) {
  claim responds_to(bed, now, old self, self)
  claim @health().bulk > 0

  was = @health()
  doses = bed.count(item => is_doing_harm(item, now))
  sickness = (min(doses, 25) * 4).clamp(was.sickness - 6, was.sickness + 6).clamp(0, 100)

  meals = min(bed.count(item => is_recent(item, now)), 100)
  is_thriving = sickness < failing_sickness and 30 + meals * 2 > was.bulk
  bulk = if is_thriving { min(was.bulk + 2, 100) } else { max(was.bulk - 1, least_bulk) }
  @veiled = veil.cover(Health { sickness, bulk })
}

// The color of each fragment that was recently added to a failing patch. Only `Fungus.blame`
// can make one.
pub type Blame { suspects: List<Species> }

// A color's share of the blame.
pub fn Blame.share(self, species: Species) -> Percent {
  claim (result > 0) == @suspects.has(species)

  (@suspects.count(suspect => suspect == species) * 100).ceil_div(max(@suspects.size, fair_sample))
}

spec fn recent_colors(bed: [Lying], now: Int) -> [Species] {
  bed.filter(item => is_under_five_hours_old(item, now)).map(item => item.fragment.species)
}

// The percentage of these that have one color, rounded up. Fewer than 20 count as 20.
spec fn share_of(species: Species, colors: [Species]) -> Int {
  (colors.count(color => color == species) * 100).ceil_div(max(colors.size, 20))
}

pub fn Fungus.blame(self, bed: [Lying], now: Size) -> Blame? {
  claim (result is none) == not @is_failing()
  claim if @health().sickness == 0 { result is none }

  // The blame falls on every color that was recently added, guilty or not, and on no other.
  claim if result is some(blame) {
    every species: Species {
      (blame.share(species) > 0) == any item in bed {
        item.fragment.species == species and is_under_five_hours_old(item, now)
      }
    }
  }

  // Each of those fragments counts once.
  claim if result is some(blame) {
    every species: Species {
      blame.share(species) == share_of(species, recent_colors(bed, now))
    }
  }

  if not @is_failing() { return none }
  Blame { suspects: bed.filter(item => is_recent(item, now)).map(item => item.fragment.species) }
}

// ## The blame says nothing of the sap

// The same colors were added at the same times, though any of them may be harmful in just one.
spec fn look_alike(bed: [Lying], twin: [Lying]) -> Bool {
  bed.size == twin.size and every k in 0..bed.size {
    bed[k].fragment.species == twin[k].fragment.species and bed[k].spot.since == twin[k].spot.since
  }
}

// Two failing patches that look alike blame alike, however sick each of them is.
pub proof fn blame_is_blind(one: Fungus, bed: [Lying], other: Fungus, twin: [Lying], now: Size) {
  require look_alike(bed, twin)

  claim if one.blame(bed, now) returns some(first) and other.blame(twin, now) returns some(second) {
    every species: Species { first.share(species) == second.share(species) }
  }

  same_recent_colors(bed, twin, now)
}

proof fn same_recent_colors(bed: [Lying], twin: [Lying], now: Size) {
  require look_alike(bed, twin)
  claim recent_colors(bed, now) == recent_colors(twin, now)

  if bed.size > 0 { same_recent_colors(bed[1..], twin[1..], now) }
}
