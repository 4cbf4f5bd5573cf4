// A gardener's round: from patch to patch, taking whatever is spent or failing out to the heap.
import ../rules/fungus { is_recent }
import ../rules/harvest { PatchId, patch_count }
import ../rules/species { Species }
import ../rules/suspicion { first_hand, is_first_hand, refuse_heap }
import ./ant { Ant }
import ./habitat { Habitat }
import ./land

// She looks at a few patches, and goes to the one that most needs her.
pub fn start_tending(edit ant: Ant, edit habitat: Habitat) {
  var chosen: PatchId = habitat.dice.below(patch_count)
  for _ in 0..2 {
    other = habitat.dice.below(patch_count)
    if need_of(other, habitat) > need_of(chosen, habitat) { chosen = other }
  }

  visit(edit ant, chosen, edit habitat)
}

// She heads for a spent fragment if there's one, and otherwise for anywhere on the patch.
pub fn visit(edit ant: Ant, patch: PatchId, edit habitat: Habitat) {
  spent = spent_count(patch, habitat)
  ant.task = :tending(patch)
  if spent > 0 {
    index = habitat.dice.below(spent)
    ant.goal = habitat.harvest.pile(:patch(patch)).items[index].spot.at
  } else {
    ant.goal = habitat.dice.in_circle(land.patch_center(patch), land.patch_radius - 1)
  }
}

// A patch's fragments are in order of age, so the spent ones come first.
pub fn spent_count(patch: PatchId, habitat: Habitat) -> Int {
  habitat.harvest.pile(:patch(patch)).items
    .partition_point(item => not is_recent(item, habitat.now))
}

fn need_of(patch: PatchId, habitat: Habitat) -> Int {
  spent_count(patch, habitat) + if habitat.fungi[patch].is_failing() { 6 } else { 0 }
}

pub fn tend(edit ant: Ant, patch: PatchId, edit habitat: Habitat) {
  proved require ant.task == :tending(patch)

  // What she learns here leads back to this patch as she found it, before she weeded.
  spec items = old habitat.harvest.pile(:patch(patch)).items
  claim if (old habitat.fungi[patch]).blame(items, old habitat.now) returns said
      and (old habitat).snapshot(patch) returns found {
    every species: Species {
      aversion = habitat.suspicions.aversion(ant.id, species)
      identical(aversion, old habitat.suspicions.aversion(ant.id, species))
        or (said is some(blame) and is_first_hand(aversion, ant.id, found, blame))
    }
  }

  if not ant.approach(1.1) { return }

  // She can't tell which leaves did the harm, so she weeds a failing patch at random.
  is_weeding = ant.is_gardener() and examine(ant, patch, edit habitat) and habitat.dice.chance(0.25)
  refuse = habitat.harvest.pile(:patch(patch)).items.find_where(
    item => (item.spot.at - ant.at).length() < 2.2
      and (is_weeding or not is_recent(item, habitat.now))
  )

  if refuse is some(index) {
    ant.pick_up(:patch(patch), index, edit habitat)
    ant.task = :hauling
  } else {
    ant.rest(edit habitat)
  }
}

// Returns true if the patch is failing, and then she blames whatever was recently added to it.
fn examine(ant: Ant, patch: PatchId, edit habitat: Habitat) -> Bool {
  // She goes by all that lies in this patch at this moment.
  spec items = old habitat.harvest.pile(:patch(patch)).items
  claim result == old habitat.fungi[patch].is_failing()
  claim if (old habitat.fungi[patch]).blame(items, old habitat.now) returns some(said) {
    every species: Species {
      habitat.suspicions.strength(ant.id, species)
        == max(old habitat.suspicions.strength(ant.id, species), first_hand(said.share(species)))
    }
  }

  bed = habitat.harvest.pile(:patch(patch)).items
  blame = habitat.fungi[patch].blame(bed, habitat.now) else return false
  habitat.suspicions.witness(ant.id, blame, habitat.snapshot(patch))
  true
}

pub fn haul(edit ant: Ant, edit habitat: Habitat) {
  ant.follow(habitat.way_to_heap, habitat.stones, 1.2, edit habitat.dice)
  habitat.trails.tread(ant.at)
  if (ant.at - land.heap).length() < land.heap_radius {
    ant.task = :dumping
    ant.goal = habitat.dice.in_circle(land.heap, land.heap_radius - 2)
  }
}

pub fn dump(edit ant: Ant, edit habitat: Habitat) {
  proved require ant.task is :dumping

  if not ant.approach(1.1) { return }
  ant.set_down(:heap, edit habitat)
  habitat.suspicions.tell(ant.id, refuse_heap)
  habitat.suspicions.tell(refuse_heap, ant.id)
  ant.task = :returning
}
