// How hard the ground is to cross, and the easiest ways over it. Feet wear the ground smooth, and
// smooth ground draws more feet, so nearby trails merge as streams do. An unused one grows over.
import shading { Vec2, noise, smoothstep, sqrt, vec2 }
import ./field { Field, cell_count, columns, rows }
import ./land

pub const stone_radius: F32 = 5

// An ant climbs a wall or a stone only if there's no way round, or it's very long.
const impassable: F32 = 14
const unreached: F32 = 10_000

// `wear` runs from 0 on untrodden ground to 1 on a highway.
pub type Trails { roughness: Field, pub readonly wear: Field }

pub fn Trails.new() -> Trails {
  Trails { roughness: Field.of(at => roughness_at(at, [])), wear: Field.filled(0) }
}

pub fn Trails.set_stones(edit self, stones: [Vec2]) {
  @roughness = Field.of(at => roughness_at(at, stones))
}

fn roughness_at(at: Vec2, stones: [Vec2]) -> F32 {
  if stones.any(stone => (at - stone).length() < stone_radius + 0.8) { return impassable }
  if land.depth_in_wall(at) > 0 { return impassable }
  if land.is_home(at) { return 1.5 }
  if (at - land.heap).length() < land.heap_radius { return 2.5 }
  1 + smoothstep(0.3, 0.8, noise(at * 0.075 + 11)) * 1.5
}

pub fn Trails.tread(edit self, at: Vec2) {
  if land.is_home(at) { return }
  edit wear = @wear.cells[field.cell_at(at)]
  wear += (1 - wear) * 0.0022
}

// This is called once a second.
pub fn Trails.grow_over(edit self) {
  for edit wear in @wear.cells { wear *= 0.975 }
}

// A route holds the effort of getting to one place from everywhere else.
pub type Route { effort: Field }

pub fn Route.heading_at(self, at: Vec2) -> Vec2 { @effort.downhill(at) }

pub fn Route.effort_from(self, at: Vec2) -> F32 { @effort.at(at) }

pub fn Route.is_nearer(self, cell: Int, other: Int) -> Bool {
  @effort.cells[cell] < @effort.cells[other]
}

// The middle of the easiest cell that shares a side with this point's. Every cell's effort was
// worked out from an easier one beside it, so going from one to the next always leads to the goal.
pub fn Route.next_foothold(self, at: Vec2) -> Vec2 {
  here = field.center_of(field.cell_at(at))
  var easiest = field.cell_at(at)
  for side in [vec2(1, 0), vec2(-1, 0), vec2(0, 1), vec2(0, -1)] {
    beside = field.cell_at(here + side * field.cell_size)
    if @is_nearer(beside, easiest) { easiest = beside }
  }

  field.center_of(easiest)
}

// Finds the easiest way to a circle, by the fast sweeping method for the eikonal equation. Unlike
// a search from cell to cell, that doesn't favor the grid's own directions.
pub fn Trails.route_to(self, goal: Vec2, radius: F32) -> Route {
  var effort = Field.of(at => if (at - goal).length() <= radius { 0 } else { unreached })
  costs = List.filled_by(cell_count, cell => @cost_of(cell))
  for sweep in 0..8 {
    is_leftward = sweep & 1 == 1
    is_upward = sweep & 2 == 2
    for y in 0..rows {
      row = if is_upward { rows - 1 - y } else { y }
      for x in 0..columns {
        column = if is_leftward { columns - 1 - x } else { x }
        relax(edit effort.cells, column, row, costs[row * columns + column])
      }
    }
  }

  Route { effort }
}

fn Trails.cost_of(self, cell: Int) -> F32 {
  roughness = @roughness.cells[cell]
  if roughness >= impassable { roughness } else { roughness * (1 - @wear.cells[cell] * 0.6) }
}

// Lowers a cell's effort to that of a front that arrives through its easiest neighbors.
fn relax(edit effort: [F32], column: Int, row: Int, cost: F32) {
  cell = row * columns + column
  left = if column > 0 { effort[cell - 1] } else { unreached }
  right = if column < columns - 1 { effort[cell + 1] } else { unreached }
  above = if row > 0 { effort[cell - columns] } else { unreached }
  below = if row < rows - 1 { effort[cell + columns] } else { unreached }
  (across, down) = (min(left, right), min(above, below))
  gap = (across - down).abs()
  arrival = if gap >= cost {
    min(across, down) + cost
  } else {
    (across + down + sqrt(2 * cost * cost - gap * gap)) / 2
  }

  effort[cell] = min(effort[cell], arrival)
}
