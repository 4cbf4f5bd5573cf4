// When an ant may go for a fragment, pick one up or let one go. These are the words of the claims
// in ant.stet and world.stet, and none of them runs.
import ../rules/fungus { is_under_five_hours_old }
import ../rules/harvest { AntId, Fragment, Harvest, Lying, Place }
import ./ant { Ant, Task }
import ./habitat { Habitat }
import ./land

// She takes only what's in reach. From the ground it's a color that she doesn't shun, and from a
// patch it's spent, unless she's a gardener who's weeding a failing one. Nothing leaves the heap.
pub spec fn may_pick_up(ant: Ant, place: Place, item: Lying, habitat: Habitat) -> Bool {
  match place {
    :ground => (item.spot.at - ant.jaws()).length_squared() < 1
      and not ant.shuns(item.fragment.species, habitat.suspicions)
    :patch(patch) => ant.task == :tending(patch)
      and (item.spot.at - ant.at).length() < 2.2
      and (not is_under_five_hours_old(item, habitat.now)
        or (ant.is_gardener() and habitat.fungi[patch].is_failing()))
    :heap => false
  }
}

// She plants or dumps a load only once she has got there. She never plants a color that she shuns,
// or on a failing patch. Outside the nest, she drops only a color that she shuns.
pub spec fn may_set_down(ant: Ant, place: Place, load: Fragment, habitat: Habitat) -> Bool {
  shuns = ant.shuns(load.species, habitat.suspicions)
  is_outside = (ant.at - land.nest).length() >= land.chamber_radius
  match place {
    :ground => ant.task is :returning | :planting(_) and (shuns or not is_outside)
    :patch(patch) => ant.task == :planting(patch)
      and ant.has_arrived()
      and not shuns
      and not habitat.fungi[patch].is_failing()
    :heap => ant.task is :dumping and ant.has_arrived()
  }
}

// She's on her way to a bush whose color she shuns, or looking for a leaf on one.
pub spec fn is_after_shunned_bush(ant: Ant, habitat: Habitat) -> Bool {
  ant.task is :seeking(id) | :browsing(id)
    and habitat.bushes.get(id) is some(bush)
    and ant.shuns(bush.species, habitat.suspicions)
}

// Whoever has a load is taking it somewhere, and whoever is bound for a patch or the heap has one.
pub spec fn load_suits_task(ant: Ant, harvest: Harvest) -> Bool {
  ant.task is :returning
    or (harvest.load(ant.id) is not none) == (ant.task is :planting(_) | :hauling | :dumping)
}

pub spec fn leaves_others_loads(ant: AntId, before: Harvest, after: Harvest) -> Bool {
  every other: AntId {
    other == ant or identical(after.load(other), before.load(other))
  }
}
