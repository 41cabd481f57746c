// What has been dug, what is marked for digging, and what has been fitted in the tunnels.
import bytes { Bytes }
import ./grid { Cell, Direction, cell_count, column_of, is_surface, neighbor, width }

// Rubble stops crews and carts, but water and a little air get through it.
pub type Ground = solid | open | rubble

pub type Mark = unmarked | normal | urgent

pub table Kind | title: Str | price: Int {
  fan          | "fan"      | 4000
  door         | "door"     | 500
  pump         | "pump"     | 5000
  hoist        | "hoist"    | 8000
}

// Only a fan uses `facing`. A door that's on is shut.
pub data Fitting { kind: Kind, facing: Direction = :down, is_on: Bool = true }

pub fn Fitting.state(self) -> Str {
  if @kind is :door {
    if @is_on { "shut" } else { "open" }
  } else if @is_on {
    "on"
  } else {
    "off"
  }
}

pub data Tile {
  ground: Ground = :solid,
  mark: Mark = :unmarked,
  progress: Size = 0,  // the work done toward digging it out, or toward its next tub of ore
  fitting: Fitting? = none,
}

pub type Workings { pub readonly tiles: List<Tile> } where tiles.size == cell_count

pub Workings is Bytes

// How many rows a hoist's rope and a pump's hose reach down a straight shaft.
pub const rope_rows = 15
pub const hose_rows = 8

pub fn Workings.new() -> Workings {
  Workings {
    tiles: List.filled_by(cell_count, cell => Tile {
      ground: if is_surface(cell) { :open } else { :solid },
    }),
  }
}

pub fn Workings.is_open(self, cell: Cell) -> Bool { @tiles[cell].ground is :open }

pub fn Workings.is_dug(self, cell: Cell) -> Bool { @tiles[cell].ground is not :solid }

pub fn Workings.is_marked(self, cell: Cell) -> Bool { @tiles[cell].mark is not :unmarked }

// For claims, which say this in their own words so that they don't share a slip in `active`.
pub spec fn Workings.is_running(self, cell: Int, kind: Kind) -> Bool {
  0 <= cell < cell_count
    and @tiles[cell].fitting is some(fitting)
    and fitting.kind == kind
    and fitting.is_on
}

// Returns the cell's fitting if it's of this kind and is on.
pub fn Workings.active(self, cell: Cell, kind: Kind) -> Fitting? {
  fitting = try @tiles[cell].fitting
  if fitting.kind == kind and fitting.is_on { fitting } else { none }
}

// A cell that's already open stays unmarked.
pub fn Workings.mark(edit self, cell: Cell, mark: Mark) {
  if not @is_open(cell) { @tiles[cell].mark = mark }
}

// Adds work to a cell, and returns true each time that it comes to `effort`.
pub fn Workings.work(edit self, cell: Cell, amount: Size, effort: Int) -> Bool {
  edit tile = @tiles[cell]
  tile.progress += amount
  if tile.progress < effort { return false }
  tile.progress = 0
  true
}

pub fn Workings.open_up(edit self, cell: Cell) { @tiles[cell] = Tile { ground: :open } }

// Crews clear a fall without being asked.
pub fn Workings.collapse(edit self, cell: Cell) {
  require @is_open(cell) and not is_surface(cell) and @tiles[cell].fitting is none

  @tiles[cell] = Tile { ground: :rubble, mark: :urgent }
}

pub fn Workings.fill(edit self, cell: Cell) {
  require @is_dug(cell) and not is_surface(cell) and @tiles[cell].fitting is none

  @tiles[cell] = Tile { ground: :solid }
}

pub fn Workings.fit(edit self, cell: Cell, fitting: Fitting?) {
  require @is_open(cell)

  @tiles[cell].fitting = fitting
}

// The cell, and then the open cells straight below it, to at most `rows` rows down.
fn Workings.shaft_from(self, top: Cell, rows: Size) -> List<Cell> {
  claim every cell in result { @is_down_shaft(top, cell, rows) }

  var shaft: List<Cell> = [top], cell = top
  while shaft.size <= rows and neighbor(cell, :down) is some(below) and @is_open(below) {
    invariant cell == top + (shaft.size - 1) * width and @is_down_shaft(top, cell, rows)

    shaft.push(below)
    cell = below
  }

  shaft
}

// Returns, for each cell, whether a hoist that's on lifts carts into it from the cell below.
pub fn Workings.ropes(self) -> List<Bool> {
  var has_rope = List.filled(cell_count, false)
  for top in 0..cell_count {
    if @active(top, :hoist) is none { continue }
    for below in @shaft_from(top, rope_rows)[1..] { has_rope[below - width] = true }
  }

  has_rope
}

pub spec fn Workings.running_pumps(self) -> Int {
  range_list(0, cell_count).count(cell => @is_running(cell, :pump))
}

// A pump that's on stands in this cell, or at most 8 rows up a straight, open shaft from it.
pub spec fn Workings.is_drained(self, cell: Cell) -> Bool {
  any top: Cell { @is_running(top, :pump) and @is_down_shaft(top, cell, 8) }
}

spec fn Workings.is_down_shaft(self, top: Cell, cell: Cell, rows: Int) -> Bool {
  column_of(cell) == column_of(top) and top <= cell <= top + rows * width and every between: Cell {
    if top < between <= cell and column_of(between) == column_of(top) { @is_open(between) }
  }
}

// The cells that each pump that's on can draw from.
pub fn Workings.hoses(self) -> List<List<Cell>> {
  claim result.size == @running_pumps()
  claim every hose in result {
    every cell in hose { @is_drained(cell) }
  }

  var hoses = List<List<Cell>>()
  for top in 0..cell_count {
    if @active(top, :pump) is not none { hoses.push(@shaft_from(top, hose_rows)) }
  }

  hoses
}
