// Compares each tick of a running world with the last. The claims know an ant's task and her goal,
// and this checks what they can't: that those put her at the leaf, the patch or the heap.
import ../rules/clock { ticks_per_second }
import ../rules/harvest { Leaf, Place, patch_count }
import ../rules/origin
import ../rules/outline
import ../rules/rumor
import ../rules/species { Species }
import ../rules/suspicion { Suspicions, refuse_heap }
import ./ant { Ant, Task }
import ./habitat { Habitat }
import ./land
import ./landscaping { Meddlings, meddle }
import ./world { World, poisoned_meadow }

// A rule is only put to the test if the thing that it's about happens.
type Event =
  | cut
  | planted
  | dumped
  | dropped
  | salvaged
  | weeded
  | turned_back
  | witnessed
  | told
  | smelled
  | tainted

fn audit(edit world: World, seconds: Int, edit seen: Set<Event>) {
  for _ in 0..seconds * ticks_per_second {
    before = copy world
    world.step()
    check_cuts(before.habitat, world, edit seen)
    check_places(before, world, edit seen)
    for ant in world.ants { check_find(before, ant, world.habitat, edit seen) }
    for ant in world.ants { check_refusals(before, ant, world.habitat, edit seen) }
    for species in Species.all { check_news(before.habitat, world, species, edit seen) }
    for species in Species.all { check_leads(before, world, species) }
  }
}

test "the opening keeps the rules at every tick" {
  set_time_limit(2m)
  var world = World.opening(), seen = Set<Event>()
  audit(edit world, 150, edit seen)
  expect seen == Set.of(Event.all)
}

test "a poisoned colony keeps the rules at every tick, whatever the viewer does" (
  seed: u32,
  meddlings: Meddlings,
) {
  set_time_limit(2m)
  var world = poisoned_meadow(seed).0, seen = Set<Event>()
  world.run(70)
  audit(edit world, 3, edit seen)
  for meddling in meddlings {
    meddle(edit world, meddling)
    audit(edit world, 2, edit seen)
  }
}

// ## Fragments

// Each piece that leaves a leaf is in the jaws of an ant who's standing on it, and no other is new.
fn check_cuts(before: Habitat, world: World, edit seen: Set<Event>) {
  habitat = world.habitat
  cutters = world.ants.filter(ant => habitat.harvest.load(ant.id)?.cut_on == habitat.now)
  var gaps = 0, area_lost = 0
  for id, bush in before.bushes {
    for index, sprig in bush.sprigs {
      leaf = if sprig.leaf.is_stripped() { Leaf(bush.species) } else { sprig.leaf }
      rest = habitat.bushes.get(id)?.sprigs.get(index)?.leaf else panic("a leaf has vanished")
      if rest == leaf { continue }

      (gap, area) =
        (sprig.place_of(outline.piece_center(bush.species, leaf.cuts)), leaf.area() - rest.area())
      expect cutters.any(
        ant => (ant.at - gap).length() < 0.5
          and habitat.harvest.load(ant.id) is some(load)
          and (load.species, load.piece, Int(load.area)) == (bush.species, leaf.cuts, area)
          and origin.bush_of(load.origin) == id
      )
      (gaps, area_lost) = (gaps + 1, area_lost + area)
      seen.add(:cut)
    }
  }

  expect cutters.size == gaps
  expect habitat.harvest.area_cut - before.harvest.area_cut == area_lost
}

// A fragment lies where an ant let go of it, and that's in the place whose account it joins.
fn check_places(before: World, world: World, edit seen: Set<Event>) {
  harvest = world.habitat.harvest
  unladen = world.ants.filter(
    ant => before.habitat.harvest.load(ant.id) is not none and harvest.load(ant.id) is none
  )

  for place in [Place.ground, :heap] + List.filled_by(patch_count, patch => Place.patch(patch)) {
    for item in harvest.pile(place).items {
      if item.spot.since < world.habitat.now { continue }
      at = item.spot.at
      expect item.spot.since == world.habitat.now
      expect unladen.any(ant => (ant.at - at).length() < 1.8)
      match place {
        :ground => seen.add(:dropped)
        :heap => {
          expect (at - land.heap).length() < land.heap_radius
          seen.add(:dumped)
        }
        :patch(patch) => {
          // She stands on the patch, though her jaws may reach just past its rim.
          expect (at - land.patch_center(patch)).length() < land.patch_radius + 0.5
          expect not world.habitat.fungi[patch].is_failing()
          seen.add(:planted)
        }
      }
    }
  }
}

// A forager finds a fragment only on her way out, and refuse is only picked up at its patch.
fn check_find(before: World, ant: Ant, habitat: Habitat, edit seen: Set<Event>) {
  load = habitat.harvest.load(ant.id) else return
  if before.habitat.harvest.load(ant.id) is not none or load.cut_on == habitat.now { return }

  task = before.ants[ant.id].task
  if task is :tending(patch) {
    expect ant.task is :hauling
      and (ant.at - land.patch_center(patch)).length() < land.patch_radius + 1
    if habitat.now - load.cut_on < 1000 { seen.add(:weeded) }
  } else {
    expect task is :seeking(_) and ant.task is :returning
    seen.add(:salvaged)
  }
}

// ## Aversions

// An aversion as it stood when the ants took their turns: after any fading, and before any news.
fn held(before: Habitat, holder: Int, species: Species) -> Int {
  lost = if (before.now + 1) % 20 == 0 { 1 } else { 0 }
  max(before.suspicions.strength(holder, species) - lost, 0)
}

// An aversion fades unless it's renewed, and then its holder is at the source that it names.
fn check_news(before: Habitat, world: World, species: Species, edit seen: Set<Event>) {
  suspicions = world.habitat.suspicions
  for holder in 0..=refuse_heap {
    aversion = suspicions.aversion(holder, species)
    if aversion.strength == held(before, holder, species) { continue }
    expect aversion.strength > held(before, holder, species)

    tellers = world.ants.filter(ant => suspicions.strength(ant.id, species) > aversion.strength)
    if holder == refuse_heap {
      expect tellers.any(is_on_heap)
      seen.add(:tainted)
      continue
    }

    ant = world.ants[holder]
    match aversion.source {
      :garden => {
        expect ant.is_gardener() and is_at_evidence(ant, species, before, world.habitat)
        seen.add(:witnessed)
      }
      :nestmate => {
        expect tellers.any(teller => (teller.at - ant.at).length() < 2)
        seen.add(:told)
      }
      :heap => {
        expect is_on_heap(ant) and suspicions.strength(refuse_heap, species) > aversion.strength
        seen.add(:smelled)
      }
    }
  }
}

// The tick and the gardener of the complaint behind an aversion, and its tellings.
fn lead_of(suspicions: Suspicions, holder: Int, species: Species) -> (Int, Int, Int)? {
  heard = rumor.follow(try suspicions.aversion(holder, species).lead)
  (heard.complaint.snapshot.time, heard.complaint.gardener, heard.tellings)
}

// An aversion keeps its lead until it's renewed, and then has its holder's own or her teller's.
fn check_leads(before: World, world: World, species: Species) {
  (was, suspicions) = (before.habitat.suspicions, world.habitat.suspicions)
  for holder in 0..=refuse_heap {
    aversion = suspicions.aversion(holder, species)
    expect (aversion.lead is none) == (aversion.strength == 0)
    (time, gardener, tellings) = lead_of(suspicions, holder, species) else continue
    if aversion.strength == held(before.habitat, holder, species) {
      expect lead_of(was, holder, species) == (time, gardener, tellings)
    } else if aversion.source is :garden {
      expect (time, gardener, tellings) == (world.habitat.now, holder, 0)
      lead = aversion.lead else panic("it has no lead")
      check_snapshot(rumor.follow(lead).complaint.snapshot, before, world.ants[holder], world)
    } else {
      // Her teller may have had the news for a while, or only since earlier in this tick.
      expect any teller in 0..=refuse_heap {
        (lead_of(was, teller, species) == (time, gardener, tellings - 1)
            or lead_of(suspicions, teller, species) == (time, gardener, tellings - 1))
          and are_in_touch(teller, holder, world)
      }
    }
  }
}

fn are_in_touch(one: Int, other: Int, world: World) -> Bool {
  if max(one, other) == refuse_heap {
    return one != other and is_on_heap(world.ants[min(one, other)])
  }

  (world.ants[one].at - world.ants[other].at).length() < 2
}

// It has the patch that she was tending, with whatever she then weeded out still in it.
fn check_snapshot(snapshot: rumor.Snapshot, before: World, ant: Ant, world: World) {
  expect before.ants[ant.id].task == :tending(snapshot.patch)
  expect snapshot.standing == world.habitat.bushes.keys()

  // The ants take their turns in order, so only those before her have weeded yet.
  weeders = world.ants[..ant.id].count(
    it => it.task is :hauling and before.ants[it.id].task == :tending(snapshot.patch)
  )
  bed = before.habitat.harvest.pile(:patch(snapshot.patch)).items
  expect snapshot.bed.size == bed.size - weeders
  expect snapshot.bed.all(item => bed.any(other => other.spot == item.spot))
}

fn is_on_heap(ant: Ant) -> Bool { (ant.at - land.heap).length() < land.heap_radius }

// She's on a failing patch, or within a unit of its rim, and it has had this color within five
// hours. She may have just weeded that fragment out, so this looks for it a tick earlier.
fn is_at_evidence(ant: Ant, species: Species, before: Habitat, habitat: Habitat) -> Bool {
  any patch in 0..patch_count {
    (ant.at - land.patch_center(patch)).length() < land.patch_radius + 1
      and habitat.fungi[patch].is_failing()
      and before.harvest.pile(:patch(patch)).items
        .any(item => item.fragment.species == species and habitat.now - item.spot.since < 1000)
  }
}

// A forager who shuns a color doesn't set out for it, go on toward it, start on one of its leaves
// or carry it a step toward the garden. She does finish a cut that she has started on.
fn check_refusals(before: World, ant: Ant, habitat: Habitat, edit seen: Set<Event>) {
  was = before.ants[ant.id].task
  if bound_for(was, habitat) is some(species)
      and held(before.habitat, ant.id, species) > ant.tolerance {
    expect ant.task is :returning
    seen.add(:turned_back)
  }

  if bound_for(ant.task, habitat) is some(species) {
    expect held(before.habitat, ant.id, species) <= ant.tolerance
  }

  if ant.task is :returning | :planting(_) and habitat.harvest.load(ant.id) is some(load) {
    expect held(before.habitat, ant.id, load.species) <= ant.tolerance or load.cut_on == habitat.now
  }
}

fn bound_for(task: Task, habitat: Habitat) -> Species? {
  if task is :seeking(id) | :browsing(id) { habitat.bushes.get(id)?.species } else { none }
}
