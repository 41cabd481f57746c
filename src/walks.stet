// The shortest walks to a set of goals, through the cells that are passable.
import ./grid { Cell, Direction, are_adjacent, cell_count, neighbor }

// `next` is the first of the `steps` that lead to a goal.
pub data Way { steps: Int, next: Cell }

pub type Walks {
  pub readonly passable: List<Bool>,
  pub readonly goals: List<Cell>,
  pub readonly ways: List<Way?>,
} where passable.size == cell_count and ways.size == cell_count
  claim every cell: Cell { leads_to_goal(@passable, @goals, @ways, cell) }
  claim every goal in @goals {
    if @passable[goal] { @ways[goal] is not none }
  }
  claim every cell: Cell {
    if @ways[cell] is not none { has_spread(@passable, @ways, cell) }
  }

// If the cell has a way, it's passable, and it's either a goal or next to a cell that's nearer one.
spec fn leads_to_goal(passable: [Bool], goals: [Cell], ways: [Way?], cell: Cell) -> Bool {
  if passable.size != cell_count or ways.size != cell_count { return false }
  way = ways[cell] else return true
  if way.steps == 0 { return passable[cell] and goals.has(cell) }
  onward = ways[way.next] else return false
  passable[cell] and are_adjacent(cell, way.next) and 0 <= onward.steps < way.steps
}

// Each passable neighbor of the cell has a way.
spec fn has_spread(passable: [Bool], ways: [Way?], cell: Cell) -> Bool {
  passable.size == cell_count and ways.size == cell_count and every next: Cell {
    if are_adjacent(cell, next) and passable[next] { ways[next] is not none }
  }
}

pub fn Walks.toward(goals: [Cell], passable: [Bool]) -> Walks {
  require passable.size == cell_count
  claim result.goals == goals and result.passable == passable

  var ways: List<Way?> = List.filled(cell_count, none), queue = List<Cell>(), done = 0
  for goal in goals {
    if passable[goal] {
      ways[goal] = Way { steps: 0, next: goal }
      queue.push(goal)
    }
  }

  while done < queue.size {
    // Once nothing is waiting, the search has spread from every cell that it reached.
    invariant is_searching(passable, goals, ways, queue[done..])

    spread(passable, goals, edit ways, edit queue, done)
    done += 1
  }

  Walks { passable: copy passable, goals: copy goals, ways }
}

// The ways so far are right, and the search has spread from each one that isn't still waiting.
spec fn is_searching(passable: [Bool], goals: [Cell], ways: [Way?], waiting: [Cell]) -> Bool {
  passable.size == cell_count
    and ways.size == cell_count
    and (every cell: Cell { leads_to_goal(passable, goals, ways, cell) })
    and (every goal in goals {
      if passable[goal] { ways[goal] is not none }
    })
    and every cell: Cell {
      if ways[cell] is not none { waiting.has(cell) or has_spread(passable, ways, cell) }
    }
}

// Gives a way to each passable neighbor of `queue[done]` that has none, and queues it.
fn spread(
  passable: [Bool],
  goals: [Cell],
  edit ways: List<Way?>,
  edit queue: List<Cell>,
  done: Size,
) {
  proved require done < queue.size and is_searching(passable, goals, ways, queue[done..])
  claim done < queue.size and is_searching(passable, goals, ways, queue[done + 1..])

  cell = queue[done]
  way = ways[cell] else panic("a queued cell has a way")
  for at, direction in Direction.all {
    invariant done < queue.size and queue[done] == cell and ways[cell] == way
    invariant is_searching(passable, goals, ways, queue[done..])
    invariant every earlier in Direction.all[..at] {
      if neighbor(cell, earlier) is some(next) and passable[next] { ways[next] is not none }
    }

    if neighbor(cell, direction) is some(next) and passable[next] and ways[next] is none {
      ways[next] = Way { steps: way.steps + 1, next: cell }
      queue.push(next)
    }
  }
}

pub fn Walks.steps(self, cell: Cell) -> Int? { @ways[cell]?.steps }

// No cell beside `from` has fewer steps to go than `next` has.
pub spec fn Walks.is_best_side(self, from: Cell, next: Cell) -> Bool {
  every side: Cell {
    if are_adjacent(from, side) and @steps(side) is some(other) {
      @steps(next) is some(own) and own <= other
    }
  }
}

// The next cell on the walk from a cell that isn't a goal. Someone who's caught in a cell that
// isn't passable can still step out of it, to the side that's nearest a goal.
pub fn Walks.next_step(self, from: Cell) -> Cell? {
  require not @goals.has(from)
  claim if result is some(next) {
    are_adjacent(from, next) and @passable[next] and @ways[next] is not none
  }

  claim if result is some(next) and @steps(from) is some(before) {
    @steps(next) is some(after) and 0 <= after < before
  }

  claim if result is some(next) and not @passable[from] { @is_best_side(from, next) }

  claim if result is none {
    every next: Cell {
      if are_adjacent(from, next) { @ways[next] is none }
    }
  }

  if @ways[from] is some(way) { return way.next }
  var best: Way? = none
  for direction in Direction.all {
    next = neighbor(from, direction) else continue
    steps = @steps(next) else continue
    if best is not some(way) or steps < way.steps { best = Way { steps, next } }
  }

  best?.next
}

// Unlike a list in code, this has no limit on its length.
pub spec data Route { cells: List<Cell> }

// A route is a chain of passable cells that ends at a goal.
pub spec fn Walks.is_route(self, route: [Cell]) -> Bool {
  route.size > 0
    and @goals.has(route[route.size - 1])
    and (every at in 0..route.size { @passable[route[at]] })
    and every at in 1..route.size { are_adjacent(route[at - 1], route[at]) }
}

// If there's any route from a cell, however winding, then it has a way.
pub proof fn finds_every_route(walks: Walks, route: [Cell]) {
  require walks.is_route(route)
  claim walks.ways[route[0]] is not none

  if route.size > 1 { finds_every_route(walks, route[1..]) }
}

// The cells of the walk from this one. So if a cell has a way, there's a route from it.
pub spec fn Walks.route_from(self, cell: Cell) -> [Cell] {
  claim if @ways[cell] is not none { @is_route(result) and result[0] == cell }
  decreases max(@steps(cell) else 0, 0)

  way = @ways[cell] else return []
  if way.steps == 0 { [cell] } else { [cell] + @route_from(way.next) }
}
