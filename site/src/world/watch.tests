// Runs a world, and holds every walk home, to a bush or to the heap to the rules of walking, and
// every chore to a time limit. It goes only by what a viewer could see, and knows nothing of how an
// ant steers.
import shading { Vec2 }
import ../rules/clock { ticks_per_second }
import ../rules/harvest { ant_count }
import ../rules/species { Species, species_count }
import ./ant { Task }
import ./bush { bush_radius }
import ./land
import ./trails { stone_radius }
import ./world { World }

// The slowest ant crosses the whole garden in nine seconds.
const longest_chore = 15

// An ant as she was on the last tick. `since` is the tick on which she began her task, and `track`
// has where she was at each of the last 20 seconds, or as many of them as she has been walking.
data Sighting { task: Task, since: Int, at: Vec2, load: Species?, track: List<Vec2> = [] }

// `planted` counts the fragments of each color that have reached the garden, and `dumped` all
// that have reached the heap. `time_on_stones` adds up the seconds that walkers spent on one.
pub type Watch {
  pub readonly world: World,
  pub readonly planted: [Int; species_count] = [0; species_count],
  pub readonly dumped: Int = 0,
  pub readonly time_on_stones: Int = 0,
  longest_walk: Int,
  sightings: List<Sighting>,
}

// No walk may take more than `longest_walk` seconds.
pub fn Watch.new(take world: World, longest_walk: Int) -> Watch {
  sightings = world.ants.map(ant => Sighting {
    task: ant.task,
    since: world.habitat.now,
    at: ant.at,
    load: world.habitat.harvest.load(ant.id)?.species,
  })

  Watch { world, longest_walk, sightings }
}

pub fn Watch.run(edit self, seconds: Int) {
  for _ in 0..seconds * ticks_per_second {
    @world.step()
    for id in 0..ant_count { @look_at(id) }
  }
}

// Keeps watching until every walk that's under way has ended.
pub fn Watch.see_walks_out(edit self) {
  now = @world.habitat.now
  while @sightings.any(seen => is_walk(seen.task) and seen.since <= now) { @run(1) }
}

fn is_walk(task: Task) -> Bool { task is :returning | :seeking(_) | :hauling }

// Any other task is a chore, including one that's added later. Only resting may go on for ever.
fn is_chore(task: Task) -> Bool { not is_walk(task) and task is not :resting }

fn Watch.look_at(edit self, id: Int) {
  (ant, habitat) = (@world.ants[id], @world.habitat)
  load = habitat.harvest.load(id)?.species
  edit seen = @sightings[id]

  // The briskest ant covers half a unit in a tick.
  expect (ant.at - seen.at).length() < 0.51

  if seen.load is some(species) and load is none and not ant.shuns(species, habitat.suspicions) {
    expect seen.task is :dumping or land.is_home(ant.at)
    if seen.task is :planting(_) { @planted[Int(species)] += 1 }
  }

  if seen.task is :dumping and load is none { @dumped += 1 }
  if ant.task != seen.task {
    expect may_stop(seen.task, id, @world)
    (seen.task, seen.since) = (ant.task, habitat.now)
  }

  (seen.at, seen.load) = (ant.at, load)
  if is_chore(ant.task) {
    expect habitat.now - seen.since <= longest_chore * ticks_per_second
  }

  if not is_walk(ant.task) { return seen.track.clear() }
  if habitat.now % ticks_per_second != 0 { return }

  if habitat.stones.any(stone => (ant.at - stone).length() < stone_radius - 1) {
    @time_on_stones += 1
  }

  expect habitat.now - seen.since <= @longest_walk * ticks_per_second
  seen.track.push(ant.at)
  if seen.track.size == 20 {
    expect not is_huddled(seen.track)
    _ = seen.track.remove(0)
  }
}

// A walk ends only where it was going. But a forager turns back with a fragment that she finds on
// the way, or if she has come to shun her bush.
fn may_stop(task: Task, id: Int, world: World) -> Bool {
  (ant, habitat) = (world.ants[id], world.habitat)
  match task {
    :returning => land.is_home(ant.at)
    :hauling => (ant.at - land.heap).length() < land.heap_radius
    :seeking(sought) if habitat.bushes.get(sought) is some(bush) => (ant.at - bush.at).length()
        < bush_radius
      or habitat.harvest.load(id) is not none
      or ant.shuns(bush.species, habitat.suspicions)
    else => true
  }
}

// This is true of any track that's within 6 units of one spot, and of some that are a little wider.
fn is_huddled(track: [Vec2]) -> Bool {
  var low = track[0], high = track[0]
  for at in track { (low, high) = (low.min(at), high.max(at)) }
  high.x - low.x <= 12 and high.y - low.y <= 12
}
