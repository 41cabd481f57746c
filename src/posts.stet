// A post is the square of cells around the one that a crew was posted at.
import ./grid { Cell, cell_count, column_of, row_of }
import ./workings { Workings }

// In columns and in rows.
pub const reach = 5

// For claims, which say this in their own words so that they don't share a slip in `allows`.
pub spec fn is_within(post: Cell?, cell: Cell) -> Bool {
  center = post else return true
  -5 <= column_of(cell) - column_of(center) <= 5 and -5 <= row_of(cell) - row_of(center) <= 5
}

// A crew that has no post may dig anywhere.
pub fn allows(post: Cell?, cell: Cell) -> Bool {
  claim result == is_within(post, cell)

  center = post else return true
  (column_of(cell) - column_of(center)).abs() <= reach
    and (row_of(cell) - row_of(center)).abs() <= reach
}

pub fn has_marks(post: Cell?, workings: Workings) -> Bool {
  claim result == any cell: Cell { workings.is_marked(cell) and is_within(post, cell) }

  for cell in 0..cell_count {
    if workings.is_marked(cell) and allows(post, cell) { return true }
  }

  false
}
