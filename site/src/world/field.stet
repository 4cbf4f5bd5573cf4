// A number at every point of the land, which is kept on a coarse grid.
import shading { Vec2, mix, saturate, vec2 }

pub const cell_size: F32 = 2
pub const columns = 96
pub const rows = 66
pub const cell_count = columns * rows

// The cells come in rows from the top.
pub data Field { cells: List<F32> } where cells.size == cell_count

pub fn Field.filled(value: F32) -> Field { Field { cells: List.filled(cell_count, value) } }

pub fn Field.of(value_at: fn(Vec2) -> F32) -> Field {
  Field { cells: List.filled_by(cell_count, cell => value_at(center_of(cell))) }
}

pub fn center_of(cell: Int) -> Vec2 {
  (vec2(F32(cell % columns), F32(cell / columns)) + 0.5) * cell_size
}

// A point that's off the land belongs to the nearest cell.
pub fn cell_at(at: Vec2) -> Int {
  (at.y / cell_size).to_int_clamped(0, rows - 1) * columns
    + (at.x / cell_size).to_int_clamped(0, columns - 1)
}

// Blends the four cells nearest to a point. Shaders use it too, so it takes any cells.
pub fn sample(cells: [F32], at: Vec2) -> F32 {
  (x, y) = (at.x / cell_size - 0.5, at.y / cell_size - 0.5)
  (column, row) = (x.to_int_clamped(0, columns - 2), y.to_int_clamped(0, rows - 2))
  (across, down) = (saturate(x - F32(column)), saturate(y - F32(row)))
  cell = row * columns + column
  above = mix(cells[cell], cells[cell + 1], across)
  below = mix(cells[cell + columns], cells[cell + columns + 1], across)
  mix(above, below, down)
}

pub fn Field.at(self, at: Vec2) -> F32 { sample(@cells, at) }

// The direction in which the field falls fastest.
pub fn Field.downhill(self, at: Vec2) -> Vec2 {
  (east, south) = (vec2(1, 0), vec2(0, 1))
  vec2(@at(at - east) - @at(at + east), @at(at - south) - @at(at + south)).normalize_or_zero()
}
