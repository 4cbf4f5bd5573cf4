// Everything that the ants walk on, handle or leave behind.
import shading { Vec2 }
import ../rules/clock { ticks_per_second }
import ../rules/fungus { Fungus, Look, responds_to }
import ../rules/harvest { AntId, Harvest, PatchId, Place, area_in, patch_count }
import ../rules/register { Register }
import ../rules/rumor { Snapshot }
import ../rules/species { Species }
import ../rules/suspicion { Holder, Suspicions }
import ../rules/veil { Veiled }
import ./bush { Bush }
import ../rules/origin { BushId }
import ./dice { Dice }
import ./land
import ./trails { Route, Trails }

// How many ticks a fragment lies on the ground or the heap before it has rotted away.
pub const rotting_time = 45 * ticks_per_second

pub data Habitat {
  now: Size = 0,
  dice: Dice,
  harvest: Harvest,
  suspicions: Suspicions,
  fungi: List<Fungus>,
  looks: List<Veiled<Look>>,
  bushes: Map<BushId, Bush> = Map(),
  register: Register = Register(),
  stones: List<Vec2> = [],
  trails: Trails,
  way_home: Route,
  way_to_heap: Route,
} where fungi.size == patch_count and looks.size == patch_count

// All the leaf there is, on the bushes or cut from them. Only a bud or the viewer can change it.
pub spec fn Habitat.leaf_area(self) -> Int {
  @harvest.area_cut + @bushes.values().sum(bush => bush.leaf_area())
}

pub spec fn Habitat.budding_area(self) -> Int { @bushes.values().sum(bush => bush.budding_area()) }

// Apart from the one that's named, the same bushes are there, and each has the sap that it had.
pub spec fn keeps_saps(before: Habitat, after: Habitat, named: BushId?) -> Bool {
  every id: BushId {
    id == named or identical(after.bushes.get(id)?.sap, before.bushes.get(id)?.sap)
  }
}

pub fn Habitat.new(seed: u32) -> Habitat {
  trails = Trails()
  Habitat {
    dice: Dice(seed),
    harvest: Harvest(),
    suspicions: Suspicions(),
    fungi: List.filled(patch_count, Fungus()),
    looks: List.filled(patch_count, veil.cover(Look {})),
    way_home: find_way_home(trails),
    way_to_heap: find_way_to_heap(trails),
    trails,
  }
}

fn find_way_home(trails: Trails) -> Route { trails.route_to(land.nest, land.chamber_radius - 3) }

fn find_way_to_heap(trails: Trails) -> Route { trails.route_to(land.heap, 5) }

fn find_way_to_bush(trails: Trails, at: Vec2) -> Route { trails.route_to(at, 5) }

pub fn Habitat.plant(edit self, species: Species, at: Vec2) -> ignorable BushId {
  id = @register.add(species)
  @bushes[id] = Bush(species, at, find_way_to_bush(@trails, at), edit @dice)
  id
}

pub fn Habitat.snapshot(self, patch: PatchId) -> Snapshot {
  claim result.patch == patch and result.time == @now
  claim identical(result.bed, @harvest.pile(:patch(patch)).items)
  claim every id: BushId { result.standing.has(id) == @bushes.has(id) }

  Snapshot { patch, time: @now, bed: @harvest.pile(:patch(patch)).items, standing: @bushes.keys() }
}

// Every trail finds its way round the stones at once.
pub fn Habitat.set_stones(edit self, take stones: List<Vec2>) {
  @trails.set_stones(stones)
  @stones = stones
  (@way_home, @way_to_heap) = (find_way_home(@trails), find_way_to_heap(@trails))
  for _, edit bush in @bushes { bush.route = find_way_to_bush(@trails, bush.at) }
}

// What's left of an aversion's strength as a tick begins. It loses one on every whole second.
pub spec fn faded(strength: Int, now: Int) -> Int {
  if now % ticks_per_second == 0 { max(strength - 1, 0) } else { strength }
}

pub fn Habitat.step(edit self) {
  claim @now == old @now + 1
  claim @leaf_area() == (old self).leaf_area() + (old self).budding_area()
  claim keeps_saps(old self, self, none)

  // Time moves no fragment from one account to another, and none rots away in the garden.
  claim every ant: AntId { identical(@harvest.load(ant), old @harvest.load(ant)) }
  claim every place: Place {
    area_in(@harvest.pile(place)) == area_in(old @harvest.pile(place))
  }

  claim every patch: PatchId {
    identical(@harvest.pile(:patch(patch)), old @harvest.pile(:patch(patch)))
  }

  // Every aversion fades as time passes, and so does the evidence behind it.
  claim every species: Species {
    @suspicions.evidence(species) == faded(old @suspicions.evidence(species), @now)
      and every holder: Holder {
        @suspicions.strength(holder, species)
          == faded(old @suspicions.strength(holder, species), @now)
      }
  }

  // One that's still held leads where it did.
  claim every species: Species {
    every holder: Holder {
      aversion = @suspicions.aversion(holder, species)
      aversion.strength == 0
        or identical(aversion.lead, old @suspicions.aversion(holder, species).lead)
    }
  }

  // Once a second, each patch responds to the fragments that lie in it, and to no others.
  claim every patch: PatchId {
    if @now % ticks_per_second == 0 {
      responds_to(old @harvest.pile(:patch(patch)).items, @now, old @fungi[patch], @fungi[patch])
    } else {
      identical(@fungi[patch], old @fungi[patch])
    }
  }

  @now += 1
  for _, edit bush in @bushes { bush.grow() }
  for patch, edit look in @looks { look = @fungi[patch].next_look(look) }
  if @now % ticks_per_second == 0 { @step_slow_things() }
}

fn Habitat.step_slow_things(edit self) {
  for patch in 0..patch_count {
    @fungi[patch].digest(@harvest.pile(:patch(patch)).items, @now)
  }

  @suspicions.fade()
  @rot(:ground)
  @rot(:heap)
  @trails.grow_over()
  @renew_one_route(@now / ticks_per_second)
}

fn Habitat.rot(edit self, place: Place) {
  claim every other: Place {
    area_in(@harvest.pile(other)) == area_in(old @harvest.pile(other))
  }

  claim every other: Place {
    other == place or identical(@harvest.pile(other), old @harvest.pile(other))
  }

  while @harvest.pile(place).items.first() is some(item) and @now - item.spot.since > rotting_time {
    @harvest.rot_oldest(place)
  }
}

// Routes follow the wear of the ground. Finding one is slow, so they take turns, and the way
// home gets every other one.
fn Habitat.renew_one_route(edit self, turn: Int) {
  route = turn / 2 % (@bushes.size + 1)
  if turn % 2 == 0 {
    @way_home = find_way_home(@trails)
  } else if @bushes.keys().get(route) is some(id) and edit @bushes.get(id) is some(bush) {
    bush.route = find_way_to_bush(@trails, bush.at)
  } else {
    @way_to_heap = find_way_to_heap(@trails)
  }
}
