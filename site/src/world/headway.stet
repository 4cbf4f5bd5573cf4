// Whether an ant's walk is getting her anywhere. The smooth slope that she usually steers by can
// turn her away from a narrow gap again and again, and this is how she notices.
import shading { Vec2 }
import ../rules/clock { ticks_per_second }
import ./field
import ./trails { Route, stone_radius }

// An ant who misses a plain gate finds it by herself in a few seconds. Beside a stone she may never
// find the gap, and a knot would gather if each one spent that long trying.
const patience = 5 * ticks_per_second
const patience_near_stones = ticks_per_second
const near_a_stone = stone_radius + 10

// That's long enough to get clear of a gap, and not just into its mouth.
const ticks_of_care = 3 * ticks_per_second

// `best` is the cell nearest to the walk's end that she has been in. It's kept as a cell and not
// as an effort, since a route's efforts all change whenever it's renewed.
pub type Headway { best: Int, ticks_stalled: Int = 0, care_left: Int = 0 }

pub fn Headway.new(start: Vec2) -> Headway { Headway { best: field.cell_at(start) } }

// This is called at each step. Once she's stuck, she takes care until she's well past her best.
pub fn Headway.note(edit self, at: Vec2, route: Route, stones: [Vec2]) {
  cell = field.cell_at(at)
  if route.is_nearer(cell, @best) {
    (@best, @ticks_stalled) = (cell, 0)
  } else {
    @ticks_stalled += 1
  }

  @care_left = if @is_stuck(at, stones) { ticks_of_care } else { max(@care_left - 1, 0) }
}

fn Headway.is_stuck(self, at: Vec2, stones: [Vec2]) -> Bool {
  if @ticks_stalled <= patience_near_stones { return false }
  @ticks_stalled > patience or stones.any(stone => (at - stone).length() < near_a_stone)
}

pub fn Headway.needs_care(self) -> Bool { @care_left > 0 }
