// Which passable cells are joined to which. Working that out once saves a search for each pair.
import ./grid { Cell, Direction, cell_count, neighbor }
import ./mine { Mine }

// Each passable cell is labeled with the first cell of its region.
pub type Regions { labels: List<Cell?> } where labels.size == cell_count

pub fn Regions.new(mine: Mine) -> Regions {
  var labels: List<Cell?> = List.filled(cell_count, none), waiting = List<Cell>()
  for first in 0..cell_count {
    if labels[first] is not none or not mine.is_passable(first) { continue }
    labels[first] = first
    waiting.push(first)
    while waiting.pop() is some(cell) {
      for direction in Direction.all {
        next = neighbor(cell, direction) else continue
        if labels[next] is not none or not mine.is_passable(next) { continue }
        labels[next] = first
        waiting.push(next)
      }
    }
  }

  Regions { labels }
}

// Whatever is caught in a cell that isn't passable can still step out of it, to any side.
pub fn Regions.has_route(self, from: Cell, to: Cell) -> Bool {
  if from == to { return true }
  region = @labels[to] else return false
  if @labels[from] is some(own) { return own == region }
  Direction.all.any(
    direction => neighbor(from, direction) is some(side) and @labels[side] == region
  )
}
