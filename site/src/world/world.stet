// The whole world, and what the viewer can do to it. Nothing here needs a GPU.
import shading { Vec2, vec2 }
import ../rules/clock { ticks_per_second }
import ../rules/fungus { Fungus }
import ../rules/harvest { Harvest, ant_count }
import ../rules/rumor
import ../rules/sap
import ../rules/species { Species }
import ../rules/suspicion { Suspicions }
import ../rules/veil
import ./ant { Ant, gardener_count }
import ../rules/origin { BushId }
import ./foraging
import ./gardening
import ./gossip { Gossip }
import ./habitat { Habitat, faded, keeps_saps }
import ./handling { is_after_shunned_bush, leaves_others_loads, load_suits_task }
import ./headway { Headway }
import ./land
import ./learning

pub type World { pub readonly habitat: Habitat, pub readonly ants: List<Ant>, gossip: Gossip }
  // Each load in the ledger belongs to one ant, who's taking it somewhere.
  claim @ants.size == ant_count
  claim every id, ant in @ants { ant.id == id and load_suits_task(ant, @habitat.harvest) }
  // Nothing that the viewer does moves an ant or a fragment, or changes a mind or a patch.
  claim every method except [step, run] {
    identical(@ants, old @ants)
      and identical(@habitat.harvest, old @habitat.harvest)
      and identical(@habitat.suspicions, old @habitat.suspicions)
      and identical(@habitat.fungi, old @habitat.fungi)
  }
  // Neither time, nor an ant, nor a stone makes a bush harmful or wholesome.
  claim every method except [plant, set_harmful, uproot] {
    keeps_saps(old @habitat, @habitat, none)
  }

// A colony with no bushes.
pub fn World.new(seed: u32) -> World {
  var habitat = Habitat(seed), ants = List<Ant>()
  for id in 0..ant_count { ants.push(Ant(id, edit habitat.dice)) }
  World { habitat, ants, gossip: Gossip() }
}

pub const seconds_until_rose_turns = 38

// The world as the viewer first finds it. Left alone, it turns against the rose, and then
// against the innocent amber too. About half of all seeds tell that story, so a change to what the
// ants do may need another.
pub fn World.opening() -> World {
  var world = World(3)
  rose = world.plant(:rose, vec2(172, 24))
  world.plant(:amber, vec2(175, 60))
  world.plant(:azure, vec2(156, 108))
  world.plant(:lime, vec2(18, 84))
  world.plant(:lime, vec2(104, 14))
  world.plant(:violet, vec2(24, 22))

  // The trails are worn in before the rose turns, and its first bad leaves are in the garden.
  world.run(seconds_until_rose_turns)
  world.set_harmful(rose, true)
  world.run(42)
  world
}

// ## What the viewer can do

pub fn World.plant(edit self, species: Species, at: Vec2) -> ignorable BushId {
  claim keeps_saps(old @habitat, @habitat, result)

  @habitat.plant(species, at)
}

// Fragments that were cut before the change keep the sap that they had.
pub fn World.set_harmful(edit self, id: BushId, is_harmful: Bool) {
  claim keeps_saps(old @habitat, @habitat, id)

  if edit @habitat.bushes.get(id) is some(bush) { bush.sap = sap.new(is_harmful) }
}

// Ants who were on the bush, or on their way to it, go home.
pub fn World.uproot(edit self, id: BushId) {
  claim keeps_saps(old @habitat, @habitat, id)

  @habitat.bushes.retain((other, _) => other != id)
}

pub fn World.add_stone(edit self, at: Vec2) { @habitat.set_stones(@habitat.stones + [at]) }

pub fn World.remove_stone(edit self, index: Int) {
  var stones = @habitat.stones
  _ = stones.remove(index)
  @habitat.set_stones(stones)
}

// ## Time

pub fn World.step(edit self) {
  // Apart from new buds, the bushes lose exactly the area that the ledger gains.
  claim @habitat.leaf_area() == (old @habitat).leaf_area() + (old @habitat).budding_area()

  // While no patch is failing, nothing that the ants do stops the evidence from fading.
  claim @habitat.now == old @habitat.now + 1
  claim if every fungus in @habitat.fungi { not fungus.is_failing() } {
    every species: Species {
      @habitat.suspicions.evidence(species)
        == faded(old @habitat.suspicions.evidence(species), @habitat.now)
    }
  }

  // An aversion changes only in the three steps whose claims say how.
  claim never uses Suspicions.fade except [Habitat.step]
  claim never uses Suspicions.witness except [act]
  claim never uses Suspicions.tell except [act, Gossip.spread]

  // All that comes out from under a patch's veil is whether it's failing.
  claim never uses veil.lift except [Fungus.is_failing, Fungus.digest, Fungus.next_look]

  // No ant asks which bush a fragment came from, or where a rumor began.
  claim never uses origin.bush_of
  claim never uses rumor.follow

  // Only time rots a fragment, and only `cut` makes one.
  claim never uses Harvest.rot_oldest except [Habitat.step]
  claim never uses Harvest.cut except [foraging.cut]

  // Only the viewer makes sap, for a bush that's planted, spoiled or cured.
  claim never uses sap.new

  @habitat.step()
  for edit ant in @ants {
    ant.was_at = ant.at
    task = ant.task
    act(edit ant, edit @habitat)
    if ant.task != task { ant.headway = Headway(ant.at) }
    if ant.has_turn(4, @habitat.now) { ant.take_stock(@habitat.suspicions, @habitat.now) }
  }

  @gossip.spread(@ants, edit @habitat.suspicions, @habitat.now)
}

// The percentage of the foragers who won't cut a color.
pub fn World.shunning(self, species: Species) -> Int {
  foragers = @ants[gardener_count..]
  foragers.count(ant => ant.shuns(species, @habitat.suspicions)) * 100 / foragers.size
}

pub fn World.run(edit self, seconds: Int) {
  for _ in 0..seconds * ticks_per_second { @step() }
}

// One ant's turn. These claims cover every task, including any that's added later.
fn act(edit ant: Ant, edit habitat: Habitat) {
  // She can't find out the sap by trying it on a fungus of her own.
  claim never uses Fungus.digest

  // She makes and destroys no leaf, and leaves the time, the patches and the others' loads alone.
  claim habitat.leaf_area() == (old habitat).leaf_area()
  claim habitat.now == old habitat.now and identical(habitat.fungi, old habitat.fungi)
  claim ant.id == old ant.id and leaves_others_loads(ant.id, old habitat.harvest, habitat.harvest)
  claim if load_suits_task(old ant, old habitat.harvest) { load_suits_task(ant, habitat.harvest) }

  // She neither spoils nor cures a bush.
  claim keeps_saps(old habitat, habitat, none)

  // She acts on her aversions, and comes by them fairly.
  claim if is_after_shunned_bush(old ant, old habitat) { ant.task is :returning }
  claim learning.finds_only_evidence(old ant, old habitat, habitat.suspicions)
  claim learning.learns_only_on_the_spot(old ant, old habitat, habitat.suspicions)

  match ant.task {
    :resting => rest(edit ant, edit habitat)
    :seeking(bush) => foraging.seek(edit ant, bush, edit habitat)
    :browsing(bush) => foraging.browse(edit ant, bush, edit habitat)
    :climbing(bush, sprig) => foraging.climb(edit ant, bush, sprig, habitat)
    :cutting(bush, sprig) => foraging.cut(edit ant, bush, sprig, edit habitat)
    :returning => foraging.walk_home(edit ant, edit habitat)
    :planting(patch) => foraging.plant(edit ant, patch, edit habitat)
    :tending(patch) => gardening.tend(edit ant, patch, edit habitat)
    :hauling => gardening.haul(edit ant, edit habitat)
    :dumping => gardening.dump(edit ant, edit habitat)
  }
}

fn rest(edit ant: Ant, edit habitat: Habitat) {
  ant.amble(land.nest, land.chamber_radius - 2, edit habitat.dice)
  if habitat.now < ant.until { return }

  if ant.is_gardener() {
    gardening.start_tending(edit ant, edit habitat)
  } else {
    foraging.set_out(edit ant, edit habitat)
  }
}
