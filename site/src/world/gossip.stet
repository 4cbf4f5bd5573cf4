// Ants who pass close by touch antennae, and each takes on the other's suspicions.
import ../rules/clock { ticks_per_second }
import ../rules/harvest { AntId }
import ../rules/species { Species }
import ../rules/suspicion { Holder, Suspicions }
import ./ant { Ant }
import ./field { cell_count }
import ./land
import ./learning { has_a_teller }

pub const touching_distance: F32 = 2

// Finds each ant a neighbor cheaply, by remembering who was last in each cell of the land.
pub type Gossip { last_visitors: List<AntId> } where last_visitors.size == cell_count

pub fn Gossip.new() -> Gossip { Gossip { last_visitors: List.filled(cell_count, 0) } }

pub fn Gossip.spread(edit self, ants: [Ant], edit suspicions: Suspicions, now: Size) {
  // Gossip is no evidence, and strengthens an aversion only by touch.
  claim every species: Species {
    suspicions.evidence(species) == old suspicions.evidence(species)
  }

  claim every species: Species {
    every holder: Holder {
      suspicions.strength(holder, species) == old suspicions.strength(holder, species)
        or (suspicions.strength(holder, species) > old suspicions.strength(holder, species)
          and has_a_teller(holder, species, ants, suspicions))
    }
  }

  for ant in ants {
    other = ants[replace(edit @last_visitors[field.cell_at(ant.at)], ant.id)]
    if has_time_to_talk(ant, now) and (other.at - ant.at).length() < touching_distance {
      suspicions.tell(ant.id, other.id)
      suspicions.tell(other.id, ant.id)
    }
  }
}

// Most news is heard at home, since an ant on a trail seldom stops.
fn has_time_to_talk(ant: Ant, now: Size) -> Bool {
  ant.has_turn(
    if land.is_home(ant.at) { ticks_per_second * 3 / 2 } else { ticks_per_second * 6 },
    now,
  )
}
