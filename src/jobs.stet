// Which crew digs which marked cell. Urgent marks come first, and then the nearest.
import ./grid { Cell, Direction, are_adjacent, cell_count, neighbor }
import ./hazards { Danger, danger_at }
import ./mine { Mine }
import ./walks { Walks }

// Why a crew has no job.
pub type Holdup = nothing_marked | out_of_reach | faces_taken | unsafe(Danger)

// A crew is either beside its face, or has a `step` to take toward it.
pub type Assignment = dig(face: Cell) | walk(face: Cell, step: Cell) | wait(Holdup)

// A face, and a cell to dig it from.
data Site { face: Cell, stand: Cell }

data Offer { crew: Size, site: Site, is_urgent: Bool, steps: Int }

// What an assignment says is so of the mine, for a crew that stands at `at`.
pub spec fn Assignment.is_true(self, mine: Mine, at: Cell) -> Bool {
  match self {
    :dig(face) => mine.workings.is_marked(face) and are_adjacent(face, at)
    :walk(face, _) => mine.workings.is_marked(face)
    :wait(holdup) => holdup.is_true(mine, at)
  }
}

pub spec fn Holdup.is_true(self, mine: Mine, at: Cell) -> Bool {
  has_marks = any face: Cell { mine.workings.is_marked(face) }
  has_reach = any face: Cell { is_in_reach(mine, at, face) }
  match self {
    :nothing_marked => not has_marks
    :out_of_reach => has_marks and not has_reach
    :faces_taken => has_reach  // `assign` claims that other crews have all such faces.
    :unsafe(danger) => has_reach and danger.is_true(mine, hazards.inviting)
  }
}

// Unlike a list in code, this has no limit on its length.
spec data Route { cells: List<Cell> }

// The face is marked, and some chain of open cells leads from beside it to `at`.
pub spec fn is_in_reach(mine: Mine, at: Cell, face: Cell) -> Bool {
  mine.workings.is_marked(face) and any route: Route { is_tunnel(mine, face, route.cells, at) }
}

spec fn is_tunnel(mine: Mine, face: Cell, route: [Cell], end: Cell) -> Bool {
  route.size > 0
    and are_adjacent(face, route[0])
    and route[route.size - 1] == end
    and (every at in 0..route.size { mine.workings.is_open(route[at]) })
    and every at in 1..route.size { are_adjacent(route[at - 1], route[at]) }
}

pub spec fn has_face(assignment: Assignment?, face: Cell) -> Bool {
  assignment is some(:dig(own) | :walk(own, _)) and own == face
}

// Returns an assignment for the crew in each of these cells, or none where there's no crew to be
// had. No two get the same face.
pub fn assign(mine: Mine, crews: [Cell?]) -> List<Assignment?> {
  claim result.size == crews.size
  claim every crew in 0..crews.size {
    if crews[crew] is some(at) and result[crew] is some(:walk(_, step)) {
      are_adjacent(at, step) and mine.is_passable(step)
    }
  }

  claim every crew in 0..crews.size {
    if result[crew] is some(assignment) { crews[crew] is some(at) and assignment.is_true(mine, at) }
  }

  claim every crew in 0..crews.size {
    every face: Cell {
      if crews[crew] is some(at)
          and result[crew] is some(:wait(:faces_taken))
          and is_in_reach(mine, at, face) {
        any other in 0..crews.size { has_face(result[other], face) }
      }
    }
  }

  sites = find_sites(mine)
  is_safe =
    List.filled_by(cell_count, cell => mine.is_passable(cell) and danger_at(mine, cell) is none)
  offers = make_offers(mine, crews, sites, is_safe)
  taken = take_best(offers)
  assignments: List<Assignment?> = List.filled_by(crews.size, crew => {
    at = try crews[crew]
    match taken.first_where(offer => offer.crew == crew) {
      some(offer) => head_for(offer.site, at, is_safe)
      none => :wait(holdup(mine, at, sites, offers.filter(offer => offer.crew == crew)))
    }
  })

  prove every offer in taken { has_face(assignments[offer.crew], offer.site.face) }

  // A crew waits only if each face that it was offered went to another.
  prove every offer in offers {
    if assignments[offer.crew] is some(:wait(_)) {
      taken.any(other => other.site.face == offer.site.face)
    }
  }

  assignments
}

spec fn Site.is_in(self, mine: Mine) -> Bool {
  mine.workings.is_marked(@face) and mine.workings.is_open(@stand) and are_adjacent(@face, @stand)
}

fn find_sites(mine: Mine) -> List<Site> {
  claim every site: Site { result.has(site) == site.is_in(mine) }

  var sites = List<Site>()
  for face in 0..cell_count {
    if not mine.workings.is_marked(face) { continue }
    for direction in Direction.all {
      if neighbor(face, direction) is some(stand) and mine.workings.is_open(stand) {
        sites.push(Site { face, stand })
      }
    }
  }

  sites
}

// Each site that each crew could safely work from, best first.
fn make_offers(mine: Mine, crews: [Cell?], sites: [Site], is_safe: [Bool]) -> List<Offer> {
  claim every offer in result {
    offer.crew < crews.size and crews[offer.crew] is not none and sites.has(offer.site)
  }

  var offers = List<Offer>()
  for crew, at in crews {
    walks = Walks.toward([at else continue], is_safe)
    for site in sites {
      steps = walks.steps(site.stand) else continue
      if steps > 0 and danger_at(mine, site.stand, hazards.inviting) is not none { continue }
      is_urgent = mine.workings.tiles[site.face].mark is :urgent
      offers.push(Offer { crew, site, is_urgent, steps })
    }
  }

  offers.sorted_by(offer => (not offer.is_urgent, offer.steps))
}

fn Offer.clashes_with(self, other: Offer) -> Bool {
  other.crew == @crew or other.site.face == @site.face
}

fn take_best(offers: [Offer]) -> List<Offer> {
  claim every offer in result { offers.has(offer) }

  // An offer is passed over only if its crew or its face is taken, and neither is taken twice.
  claim every offer in offers { result.any(other => offer.clashes_with(other)) }
  claim every a in result {
    every b in result { a == b or not a.clashes_with(b) }
  }

  var taken = List<Offer>()
  for offer in offers {
    if not taken.any(other => offer.clashes_with(other)) { taken.push(offer) }
  }

  taken
}

fn head_for(site: Site, at: Cell, is_safe: [Bool]) -> Assignment {
  claim has_face(result, site.face)
  claim if result is :dig(_) { at == site.stand }
  claim if result is :walk(_, step) {
    is_safe.size == cell_count and are_adjacent(at, step) and is_safe[step]
  }

  if at == site.stand { return :dig(site.face) }
  step = Walks.toward([site.stand], is_safe).next_step(at) else panic("its offer had a safe walk")
  :walk(site.face, step)
}

// `offers` are the ones that this crew could have taken, if other crews hadn't.
fn holdup(mine: Mine, at: Cell, sites: [Site], offers: [Offer]) -> Holdup {
  proved require every site: Site { sites.has(site) == site.is_in(mine) }
  claim result.is_true(mine, at)
  claim every face: Cell {
    if result is :faces_taken and is_in_reach(mine, at, face) {
      offers.any(offer => offer.site.face == face)
    }
  }

  tunnels = Walks.toward([at], List.filled_by(cell_count, cell => mine.workings.is_open(cell)))
  in_reach = sites.filter(site => tunnels.steps(site.stand) is not none)
  prove every site in in_reach { is_in_reach(mine, at, site.face) } by {
    search_matches_tunnels(mine, at, tunnels, site.face)
  }

  prove every face: Cell {
    if is_in_reach(mine, at, face) { in_reach.any(site => site.face == face) }
  } by {
    search_matches_tunnels(mine, at, tunnels, face)
  }

  for site in in_reach {
    if offers.any(offer => offer.site.face == site.face) { continue }
    return :unsafe(obstacle(mine, tunnels, site.stand) else panic("a safe site is always offered"))
  }

  if not in_reach.is_empty() {
    :faces_taken
  } else if mine.workings.tiles.any(tile => tile.mark is not :unmarked) {
    :out_of_reach
  } else {
    :nothing_marked
  }
}

// What's wrong where a crew would stand, or else on the way there.
fn obstacle(mine: Mine, tunnels: Walks, stand: Cell) -> Danger? {
  claim if result is some(danger) { danger.is_true(mine, hazards.inviting) }

  var cell = stand, danger = danger_at(mine, stand, hazards.inviting)
  while danger is none and tunnels.steps(cell) != 0 {
    cell = tunnels.next_step(cell) else panic("the stand can be reached")
    danger = danger_at(mine, cell)
  }

  danger
}

// A face is in reach just when a search of the open cells gets to one that's beside it.
proof fn search_matches_tunnels(mine: Mine, at: Cell, tunnels: Walks, face: Cell) {
  require tunnels.goals == [at]
  require every cell: Cell { tunnels.passable[cell] == mine.workings.is_open(cell) }
  claim every stand: Cell {
    if Site { face, stand }.is_in(mine) and tunnels.ways[stand] is not none {
      is_in_reach(mine, at, face)
    }
  } by {
    tunnel_is_enough(mine, at, face, Route { cells: tunnels.route_from(stand) })
  }

  claim if is_in_reach(mine, at, face) {
    any stand: Cell {
      Site { face, stand }.is_in(mine) and tunnels.ways[stand] is not none
    }
  }

  // The search misses no route, so it gets to the first cell of any tunnel from the face.
  prove every route: Route {
    if mine.workings.is_marked(face) and is_tunnel(mine, face, route.cells, at) {
      Site { face, stand: route.cells[0] }.is_in(mine) and tunnels.ways[route.cells[0]] is not none
    }
  } by {
    if is_tunnel(mine, face, route.cells, at) { walks.finds_every_route(tunnels, route.cells) }
  }
}

proof fn tunnel_is_enough(mine: Mine, at: Cell, face: Cell, route: Route) {
  claim if mine.workings.is_marked(face) and is_tunnel(mine, face, route.cells, at) {
    is_in_reach(mine, at, face)
  }
}
