// How many fragments of each color have been on their way home, over the last day.
import ../rules/clock { ticks_per_second }
import ../rules/species { Species }
import ../world/world { World }

const ticks_between_samples = 2 * ticks_per_second
const samples_kept = 120

// The size of the chart, whose height is in fragments unless a flood needs more room.
pub const chart_width = 600
pub const chart_height = 380

// Each sample has a count for each color. `since` is the tick of the oldest.
pub type Rivers { samples: List<List<Int>>, pub readonly since: Size = 0 }

pub fn Rivers.new(world: World) -> Rivers {
  Rivers { samples: [sample(world), sample(world)], since: world.habitat.now }
}

fn sample(world: World) -> List<Int> {
  colors = world.ants
    .filter(ant => ant.task is :returning)
    .filter_map(ant => world.habitat.harvest.load(ant.id)?.species)
  Species.all.map(species => Int(colors.count(color => color == species)))
}

pub fn Rivers.observe(edit self, world: World) {
  if world.habitat.now % ticks_between_samples != 0 { return }
  @samples.push(sample(world))
  if @samples.size > samples_kept {
    _ = @samples.remove(0)
    @since = world.habitat.now - (samples_kept - 1) * ticks_between_samples
  }
}

// One color's river in the chart. `outline` is the points of an SVG polygon.
pub data Band { key species: Species, outline: Text }

// The bands lie side by side about the chart's middle line, with time running to the right.
pub fn Rivers.bands(self) -> List<Band> {
  Species.all.map(species => {
    (upper, lower) = (@bank(Int(species)), @bank(Int(species) + 1))
    Band { species, outline: (upper + lower.reversed()).join(" ") }
  })
}

// How many fragments the chart's whole height stands for.
pub fn Rivers.room(self) -> Int {
  max(@samples.map(counts => counts.sum()).max() else 0, chart_height)
}

// The line that has this many colors above it.
fn Rivers.bank(self, colors_above: Int) -> List<Text> {
  room = @room()
  List.filled_by(@samples.size, k => {
    counts = @samples[k]
    y = ((room - counts.sum()) / 2 + counts[..colors_above].sum()) * chart_height / room
    "{k * chart_width / max(@samples.size - 1, 1)},{y}"
  })
}

test "each band is as thick as its count, and together they're centered" {
  bands = Rivers { samples: [[10, 20, 0, 0, 10], [0, 100, 0, 0, 0]] }.bands()
  expect bands[0].outline == "0,170 600,140 600,140 0,180"
  expect bands[1].outline == "0,180 600,140 600,240 0,200"
}

test "a flood is shrunk to fit the chart" {
  flood = Rivers { samples: [[500, 0, 0, 0, 0], [250, 0, 0, 0, 0]] }
  expect flood.bands()[0].outline == "0,0 600,95 600,285 0,380" and flood.room() == 500
}

test "the chart begins when the viewer came, until that's more than a day ago" {
  var world = World(1)
  world.run(10)
  var rivers = Rivers(world)
  for _ in 0..130 {
    world.run(2)
    rivers.observe(world)
    expect rivers.since == max(10 * 20, world.habitat.now - 238 * 20)
  }
}
