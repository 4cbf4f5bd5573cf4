// What each ant holds against each color. An aversion begins with a complaint from the garden,
// weakens each time that it's passed on, and fades. There's no other way to change one.
import ./fungus { Blame, Percent }
import ./harvest { ant_count }
import ./rumor { Complaint, Lead, Snapshot }
import ./species { Species, species_count }

// An aversion's strength is the number of seconds that it will last unless it's renewed.
pub const longest_memory = 150
pub type Strength = Int where 0 <= it <= longest_memory

// The refuse heap takes on the smell of a suspicion and passes it on, just as an ant does.
pub type Holder = Int where 0 <= it <= ant_count
pub const refuse_heap: Holder = ant_count

pub type Source = garden | nestmate | heap
pub data Aversion { strength: Strength = 0, source: Source = :garden, lead: Lead? = none }

// The chief suspect takes more than its share, and one with four fifths of the blame takes it all.
pub fn first_hand(share: Percent) -> Int {
  claim if share == 0 { result == 0 }
  claim if share >= 80 { result == longest_memory }

  // A few scraps in bad company give less than any ant puts up with, and half the blame gives more.
  claim if share <= 15 { result < 8 }
  claim if share >= 50 { result >= 50 }

  min(share * share * longest_memory / (80 * 80), longest_memory)
}

// A color never gets off more lightly for having more of the blame.
claim every share: Percent { share == 100 or first_hand(share) <= first_hand(share + 1) }

fn second_hand(strength: Strength) -> Strength {
  claim result < strength or result == 0
  claim result >= strength / 2

  strength * 7 / 8
}

// All that's held against one color. `evidence` is what's left of the garden's strongest complaint
// about it, which fades as an aversion does.
pub type Reputation { aversions: List<Aversion>, pub readonly evidence: Strength = 0 }
  where aversions.size == ant_count + 1
  // No rumor outgrows the evidence behind it, so gossip alone can't start one or keep it alive.
  claim every aversion in @aversions { aversion.strength <= @evidence }
  // Somebody always holds the strongest complaint, so the story can find it.
  claim any aversion in @aversions { aversion.strength == @evidence }
  // Every aversion leads back to a complaint, and one that's forgotten lets go of it.
  claim every aversion in @aversions { (aversion.lead is none) == (aversion.strength == 0) }

fn Reputation.new() -> Reputation {
  claim result.evidence == 0

  Reputation { aversions: List.filled(ant_count + 1, Aversion {}) }
}

fn Reputation.witness(edit self, ant: Holder, strength: Strength, lead: Lead) {
  @evidence = max(@evidence, strength)
  if strength > @aversions[ant].strength {
    @aversions[ant] = Aversion { strength, source: :garden, lead }
  }
}

fn Reputation.tell(edit self, teller: Holder, listener: Holder) {
  strength = second_hand(@aversions[teller].strength)
  if strength > @aversions[listener].strength {
    source = if teller == refuse_heap { Source.heap } else { :nestmate }
    lead = @aversions[teller].lead.map(it => rumor.retold(it))
    @aversions[listener] = Aversion { strength, source, lead }
  }
}

fn Reputation.fade(edit self) {
  @aversions = @aversions.map(it => Aversion {
    ..it,
    strength: max(it.strength - 1, 0),
    lead: if it.strength > 1 { it.lead } else { none },
  })

  @evidence = max(@evidence - 1, 0)
}

pub type Suspicions { reputations: List<Reputation> } where reputations.size == species_count

pub fn Suspicions.new() -> Suspicions {
  claim every species: Species { result.evidence(species) == 0 }

  Suspicions { reputations: List.filled(species_count, Reputation()) }
}

pub fn Suspicions.aversion(self, holder: Holder, species: Species) -> read Aversion {
  @reputations[Int(species)].aversions[holder]
}

pub fn Suspicions.strength(self, holder: Holder, species: Species) -> Strength {
  claim result <= @evidence(species)

  @aversion(holder, species).strength
}

pub fn Suspicions.evidence(self, species: Species) -> Strength {
  @reputations[Int(species)].evidence
}

// It leads back to this ant's own complaint about that snapshot, with no tellings.
pub spec fn is_first_hand(aversion: Aversion, ant: Int, snapshot: Snapshot, blame: Blame) -> Bool {
  lead = aversion.lead else return false
  heard = rumor.follow(lead)
  heard.tellings == 0
    and heard.complaint.gardener == ant
    and identical(heard.complaint.snapshot, snapshot)
    and identical(heard.complaint.blame, blame)
}

// It leads back to the same complaint as the teller's, by one more telling.
pub spec fn is_retelling(aversion: Aversion, tellers: Aversion) -> Bool {
  lead = aversion.lead else return false
  tellers_lead = tellers.lead else return false
  (heard, told) = (rumor.follow(lead), rumor.follow(tellers_lead))
  identical(heard.complaint, told.complaint) and heard.tellings == told.tellings + 1
}

// An ant examines a failing patch, and turns against each color by its share of the blame.
pub fn Suspicions.witness(edit self, ant: Holder, blame: Blame, take snapshot: Snapshot) {
  claim every species: Species {
    @evidence(species) == max(old @evidence(species), first_hand(blame.share(species)))
  }

  claim every species: Species {
    every holder: Holder {
      @strength(holder, species) == max(
        old @strength(holder, species),
        if holder == ant { first_hand(blame.share(species)) } else { 0 },
      )
    }
  }

  // Only a stronger aversion replaces a lead.
  claim every species: Species {
    every holder: Holder {
      if @strength(holder, species) > old @strength(holder, species) {
        is_first_hand(@aversion(holder, species), ant, old snapshot, blame)
      } else {
        identical(@aversion(holder, species), old @aversion(holder, species))
      }
    }
  }

  lead = rumor.begin(Frozen.of(Complaint { gardener: ant, snapshot, blame }))
  for species in Species.all {
    @reputations[Int(species)].witness(ant, first_hand(blame.share(species)), lead)
  }
}

// One holder touches another, who takes on a weaker form of each of her aversions.
pub fn Suspicions.tell(edit self, teller: Holder, listener: Holder) {
  claim every species: Species { @evidence(species) == old @evidence(species) }
  claim every species: Species {
    every holder: Holder {
      @strength(holder, species) == max(
        old @strength(holder, species),
        if holder == listener { second_hand(old @strength(teller, species)) } else { 0 },
      )
    }
  }

  claim every species: Species {
    every holder: Holder {
      if @strength(holder, species) > old @strength(holder, species) {
        is_retelling(@aversion(holder, species), old @aversion(teller, species))
      } else {
        identical(@aversion(holder, species), old @aversion(holder, species))
      }
    }
  }

  for edit reputation in @reputations { reputation.tell(teller, listener) }
}

// This is called once a second.
pub fn Suspicions.fade(edit self) {
  claim every species: Species { @evidence(species) == max(old @evidence(species) - 1, 0) }
  claim every species: Species {
    every holder: Holder {
      @strength(holder, species) == max(old @strength(holder, species) - 1, 0)
    }
  }

  claim every species: Species {
    every holder: Holder {
      @strength(holder, species) == 0
        or identical(@aversion(holder, species).lead, old @aversion(holder, species).lead)
    }
  }

  for edit reputation in @reputations { reputation.fade() }
}
