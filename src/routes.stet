// The ways from a cell to the surface, and so whether a crew that stands there is shut in. The spec
// functions say what a way is, and the searches are proved to agree with them.
import ./grid { Cell, are_adjacent, cell_count, is_surface, width }
import ./mine { Mine }
import ./walks { Route, Walks }

// A chain of passable cells that ends at the surface.
pub spec fn is_way_out(mine: Mine, route: [Cell]) -> Bool {
  route.size > 0
    and is_surface(route[route.size - 1])
    and (every at in 0..route.size { mine.is_passable(route[at]) })
    and every at in 1..route.size { are_adjacent(route[at - 1], route[at]) }
}

// The cell is on the surface, or a way out begins beside it.
pub spec fn can_walk_out(mine: Mine, from: Cell) -> Bool {
  is_surface(from) or any route: Route {
    is_way_out(mine, route.cells) and are_adjacent(from, route.cells[0])
  }
}

// There's such a way that doesn't enter `avoided`.
pub spec fn has_way_round(mine: Mine, from: Cell, avoided: Cell) -> Bool {
  is_surface(from) or any route: Route {
    is_way_out(mine, route.cells)
      and are_adjacent(from, route.cells[0])
      and not route.cells.has(avoided)
  }
}

pub spec fn is_joined_to_surface(mine: Mine, from: Cell) -> Bool {
  any route: Route { is_tunnel_down(mine, route.cells, from) }
}

// A chain of dug cells from the surface to `end`. They may be flooded, or have fallen in.
spec fn is_tunnel_down(mine: Mine, route: [Cell], end: Cell) -> Bool {
  route.size > 0
    and is_surface(route[0])
    and route[route.size - 1] == end
    and (every at in 0..route.size { mine.workings.is_dug(route[at]) })
    and every at in 1..route.size { are_adjacent(route[at - 1], route[at]) }
}

// The walks to the surface.
pub fn ways_out(mine: Mine) -> Walks {
  claim every cell: Cell { result.passable[cell] == mine.is_passable(cell) }
  claim every cell: Cell { result.goals.has(cell) == is_surface(cell) }

  surface: List<Cell> = List.filled_by(width, column => column)
  prove every cell: Cell {
    if is_surface(cell) { surface[cell] == cell }
  }

  Walks.toward(surface, List.filled_by(cell_count, cell => mine.is_passable(cell)))
}

pub fn has_way_out(exits: Walks, from: Cell) -> Bool {
  is_surface(from) or exits.next_step(from) is not none
}

// The search finds a way out just when there is one.
proof fn search_matches_ways_out(mine: Mine, exits: Walks, from: Cell) {
  require every cell: Cell { exits.passable[cell] == mine.is_passable(cell) }
  require every cell: Cell { exits.goals.has(cell) == is_surface(cell) }
  claim has_way_out(exits, from) == can_walk_out(mine, from)

  prove every route: Route {
    if is_way_out(mine, route.cells) { exits.ways[route.cells[0]] is not none }
  } by {
    if is_way_out(mine, route.cells) { walks.finds_every_route(exits, route.cells) }
  }

  // The walk that the search found is an example of a way out.
  if not is_surface(from) and exits.next_step(from) is some(next) {
    found = Route { cells: exits.route_from(next) }
    prove is_way_out(mine, found.cells) and are_adjacent(from, found.cells[0])
  }
}

// No tunnel joins the cell to the surface, not even one that's flooded or has fallen in.
pub fn is_walled_in(mine: Mine, from: Cell) -> Bool {
  claim result == not is_joined_to_surface(mine, from)

  tunnels = Walks.toward([from], List.filled_by(cell_count, cell => mine.workings.is_dug(cell)))
  prove every route: Route {
    if is_tunnel_down(mine, route.cells, from) { tunnels.ways[route.cells[0]] is not none }
  } by {
    if is_tunnel_down(mine, route.cells, from) { walks.finds_every_route(tunnels, route.cells) }
  }

  // If the search got to the surface, its walk is an example of such a tunnel.
  prove every mouth in 0..width {
    if tunnels.ways[mouth] is not none { is_joined_to_surface(mine, from) }
  } by {
    found = Route { cells: tunnels.route_from(mouth) }
    prove if tunnels.ways[mouth] is not none { is_tunnel_down(mine, found.cells, from) }
  }

  tunnels.ways[..width].all(way => way is none)
}

// Whether a change to the mine takes the cell's last way out, or if it's already behind a fall or a
// flood, its last tunnel to the surface.
pub fn is_shut_in_by(before: Mine, after: Mine, from: Cell) -> Bool {
  claim result
    == if can_walk_out(before, from) {
      not can_walk_out(after, from)
    } else {
      is_joined_to_surface(before, from) and not is_joined_to_surface(after, from)
    }

  (exits, exits_left) = (ways_out(before), ways_out(after))
  proof search_matches_ways_out(before, exits, from)

  // The same goes for the mine as it would be left.
  proof search_matches_ways_out(after, exits_left, from)
  if has_way_out(exits, from) { return not has_way_out(exits_left, from) }
  is_walled_in(after, from) and not is_walled_in(before, from)
}
