// Places on and around the plate. The plate is a grid of cells, and stands in a booth whose air
// reaches a little way past each of its edges.

pub const columns = 160
pub const rows = 200
pub const cell_count = columns * rows

// How many cells of air there are around the plate. The waste tray is at the bottom of it.
pub const margin = 24

// A speck is much smaller than a cell, so its place is measured in ticks.
pub const ticks_per_cell = 256

// Cells are numbered row by row, from the top left.
pub type Cell = Int where 0 <= it < cell_count

pub const first_tick = -margin * ticks_per_cell
pub const last_x = (columns + margin) * ticks_per_cell - 1
pub const last_y = (rows + margin) * ticks_per_cell - 1

// Ticks from the plate's top left corner, to anywhere in the booth.
pub type X = Int where first_tick <= it <= last_x
pub type Y = Int where first_tick <= it <= last_y

// The cell at a place in the booth, or none if that's beside the plate.
pub fn cell_at(x: X, y: Y) -> Cell? {
  claim (result is not none)
    == (0 <= x < columns * ticks_per_cell and 0 <= y < rows * ticks_per_cell)
  claim if result is some(cell) { 0 <= x - cell % columns * ticks_per_cell < ticks_per_cell }
  claim if result is some(cell) { 0 <= y - cell / columns * ticks_per_cell < ticks_per_cell }

  if x < 0 or y < 0 { return none }
  (column, row) = (x / ticks_per_cell, y / ticks_per_cell)
  if column >= columns or row >= rows { return none }
  row * columns + column
}
