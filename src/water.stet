// The water in the mine, in litres. It comes in by `seep` and leaves by `pump`, and by no other
// way.
import bytes { Bytes }
import ./grid { Cell, Direction, cell_count, neighbor, row_of, width }
import ./workings { Workings }

pub const cell_capacity = 10_000

// Filling a cell bails out less than this, since a pump can't keep a sump quite dry.
const bailing_limit = 1000

pub type Level = Int where 0 <= it <= cell_capacity

pub type Water {
  pub readonly levels: List<Level>,
  pub readonly seeped: Int = 0,
  pub readonly pumped: Int = 0,
} where levels.size == cell_count
  // Every litre that came in is still in the mine or was pumped out.
  claim @levels.sum() + @pumped == @seeped

pub Water is Bytes

pub fn Water.new() -> Water { Water { levels: List.filled(cell_count, 0) } }

pub fn Water.percent_full(self, cell: Cell) -> Int { @levels[cell] * 100 / cell_capacity }

// Nobody can wade through a flooded cell.
pub fn Water.is_flooded(self, cell: Cell) -> Bool { @percent_full(cell) >= 75 }

// What doesn't fit stays in the rock.
pub fn Water.seep(edit self, cell: Cell, litres: Size) {
  claim @pumped == old @pumped
  claim @levels[cell] == min((old @levels)[cell] + litres, cell_capacity)

  amount = min(litres, cell_capacity - @levels[cell])
  @levels[cell] += amount
  @seeped += amount
}

pub fn Water.pump(edit self, cell: Cell, litres: Size) {
  claim @seeped == old @seeped
  claim @levels[cell] == max((old @levels)[cell] - litres, 0)

  amount = min(litres, @levels[cell])
  @levels[cell] -= amount
  @pumped += amount
}

// There's no more water above any depth than there was before.
pub spec fn has_not_risen(before: [Level], after: [Level]) -> Bool {
  before.size == cell_count and after.size == cell_count and every rows in 0..=grid.height {
    after[..rows * width].sum() <= before[..rows * width].sum()
  }
}

// Moves water about one cell: down if there's room, and otherwise toward a lower level beside it.
pub fn Water.flow(edit self, workings: Workings) {
  claim @seeped == old @seeped and @pumped == old @pumped

  claim has_not_risen(old @levels, @levels)

  // It never soaks into solid rock.
  claim every cell in 0..cell_count {
    if not workings.is_dug(cell) { @levels[cell] == (old @levels)[cell] }
  }

  for cell in reverse width..cell_count {
    if @levels[cell] == 0 or not workings.is_dug(cell) { continue }
    if neighbor(cell, :down) is some(below) and workings.is_dug(below) {
      @pour(cell, below, min(@levels[cell], cell_capacity - @levels[below]))
    }

    @level_out(workings, cell, :left)
    @level_out(workings, cell, :right)
  }
}

fn Water.level_out(edit self, workings: Workings, cell: Cell, side: Direction) {
  proved require side is :left | :right
  claim has_not_risen(old @levels, @levels)

  beside = neighbor(cell, side) else return
  if workings.is_dug(beside) and @levels[cell] > @levels[beside] {
    @pour(cell, beside, (@levels[cell] - @levels[beside]) / 2)
  }
}

// The water as it would be with all of this cell's pushed out, into the nearest room that it can
// run to. What's left over is bailed out, and counts as pumped. Returns none if that's too much.
pub fn Water.displaced(self, workings: Workings, cell: Cell) -> Water? {
  claim if result is some(after) {
    after.levels[cell] == 0
      and after.seeped == @seeped
      and @pumped <= after.pumped < @pumped + 1000
      and has_not_risen(@levels, after.levels)
      and every other: Cell {
        if not workings.is_dug(other) { after.levels[other] <= @levels[other] }
      }
  }

  claim if @levels[cell] == 0 { result == self }

  // What a pump leaves behind is never in the way.
  claim if @levels[cell] < 1000 { result is not none }

  var water = copy self
  for outlet in downstream(workings, cell) {
    water.pour(cell, outlet, min(water.levels[cell], cell_capacity - water.levels[outlet]))
  }

  if water.levels[cell] >= bailing_limit { return none }
  water.pump(cell, water.levels[cell])
  water
}

// The other cells that water can get to from this one without rising, nearest first.
fn downstream(workings: Workings, start: Cell) -> List<Cell> {
  claim every cell in result { workings.is_dug(cell) and row_of(cell) >= row_of(start) }

  var reached: List<Cell> = [start], done = 0
  while done < reached.size {
    for direction in [Direction.down, Direction.right, Direction.left] {
      next = neighbor(reached[done], direction) else continue
      if workings.is_dug(next) { reached.push_unique(next) }
    }

    done += 1
  }

  reached[1..]
}

fn Water.pour(edit self, from: Cell, to: Cell, litres: Size) {
  proved require row_of(to) >= row_of(from)
  claim has_not_risen(old @levels, @levels)

  @levels[from] -= litres
  @levels[to] += litres
}
