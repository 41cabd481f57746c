// The cells of the cutaway. Row 0 is the open air at the surface, and each row below is deeper.

pub const width = 36
pub const height = 60
pub const cell_count = width * height
pub const meters_per_row = 20

pub type Column = Int where 0 <= it < width
pub type Row = Int where 0 <= it < height

// Cells are numbered row by row from the top, so a deeper cell always has a higher number.
pub type Cell = Int where 0 <= it < cell_count

pub table Direction | arrow: Str {
  down              | "↓"
  right             | "→"
  up                | "↑"
  left              | "←"
}

pub fn cell_at(column: Column, row: Row) -> Cell { row * width + column }

pub fn column_of(cell: Cell) -> Column { cell % width }

pub fn row_of(cell: Cell) -> Row { cell / width }

pub fn is_surface(cell: Cell) -> Bool { cell < width }

pub fn depth_in_meters(cell: Cell) -> Int { row_of(cell) * meters_per_row }

// Returns none at the edge of the map.
pub fn neighbor(cell: Cell, direction: Direction) -> Cell? {
  claim if result is some(next) { are_adjacent(cell, next) }

  match direction {
    :down => if row_of(cell) < height - 1 { cell + width } else { none }
    :right => if column_of(cell) < width - 1 { cell + 1 } else { none }
    :up => if row_of(cell) > 0 { cell - width } else { none }
    :left => if column_of(cell) > 0 { cell - 1 } else { none }
  }
}

pub fn are_adjacent(a: Cell, b: Cell) -> Bool {
  (row_of(a) - row_of(b)).abs() + (column_of(a) - column_of(b)).abs() == 1
}

expect neighbor(cell_at(3, 2), :down) == cell_at(3, 3)
expect neighbor(cell_at(0, 2), :left) is none
expect neighbor(cell_at(width - 1, 2), :right) is none
expect neighbor(cell_at(3, 0), :up) is none
expect neighbor(cell_at(3, height - 1), :down) is none
