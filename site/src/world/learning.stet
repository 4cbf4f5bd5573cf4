// Where an ant may come by an aversion. These are the words of the claims in world.stet and
// gossip.stet, and none of them runs.
import ../rules/fungus { is_under_five_hours_old }
import ../rules/species { Species }
import ../rules/suspicion { Holder, Suspicions, refuse_heap }
import ./ant { Ant }
import ./habitat { Habitat }

// She's a gardener, and has reached a failing patch to which this color was recently added.
spec fn sees_evidence(ant: Ant, habitat: Habitat, species: Species) -> Bool {
  :tending(patch) = ant.task else return false
  is_suspect = any item in habitat.harvest.pile(:patch(patch)).items {
    item.fragment.species == species and is_under_five_hours_old(item, habitat.now)
  }

  ant.is_gardener() and ant.has_arrived() and habitat.fungi[patch].is_failing() and is_suspect
}

// In her turn, the evidence against a color changes only if she sees more.
pub spec fn finds_only_evidence(ant: Ant, before: Habitat, after: Suspicions) -> Bool {
  every species: Species {
    (was, is_now) = (before.suspicions.evidence(species), after.evidence(species))
    is_now == was or (is_now > was and sees_evidence(ant, before, species))
  }
}

// She has reached the heap, and one of the two has picked up a weaker form of the other's aversion.
spec fn passes_at_heap(
  ant: Ant,
  before: Suspicions,
  holder: Holder,
  species: Species,
  strength: Int,
) -> Bool {
  if ant.task is not :dumping or not ant.has_arrived() { return false }
  if holder == ant.id { return strength < before.strength(refuse_heap, species) }
  holder == refuse_heap and strength < before.strength(ant.id, species)
}

// In her turn no aversion weakens, and one grows only at a patch or at the heap.
pub spec fn learns_only_on_the_spot(ant: Ant, before: Habitat, after: Suspicions) -> Bool {
  every species: Species {
    every holder: Holder {
      (was, is_now) = (before.suspicions.strength(holder, species), after.strength(holder, species))
      has_cause = (holder == ant.id and sees_evidence(ant, before, species))
        or passes_at_heap(ant, before.suspicions, holder, species, is_now)
      is_now == was or (is_now > was and has_cause)
    }
  }
}

// The prover doesn't know that a distance is the same from either end.
spec fn are_touching(one: Ant, other: Ant) -> Bool {
  (one.at - other.at).length() < 2 or (other.at - one.at).length() < 2
}

// The listener is touching an ant whose aversion is stronger than hers.
pub spec fn has_a_teller(
  listener: Holder,
  species: Species,
  ants: [Ant],
  suspicions: Suspicions,
) -> Bool {
  any ant in ants {
    ant.id == listener and any teller in ants {
      are_touching(ant, teller)
        and suspicions.strength(teller.id, species) > suspicions.strength(listener, species)
    }
  }
}
