// Which crew digs which marked cell. Urgent marks come first, and then the nearest.
import ./grid { Cell, Direction, are_adjacent, cell_count, neighbor }
import ./hazards { Danger, Limits, danger_at }
import ./mine { Mine }
import ./posts
import ./walks { Route, Walks }

// Why a crew has no job.
pub type Holdup = nothing_marked | out_of_reach | faces_taken | unsafe(Danger)

// A crew is either beside its face, or has a `step` to take toward it.
pub type Assignment = dig(face: Cell) | walk(face: Cell, step: Cell) | wait(Holdup)

// A crew that's to be had for work. If it has a post, it takes only the faces there.
pub data Hand {
  at: Cell,
  post: Cell? = none,
  heading_for: Cell? = none,  // the face that it's already walking to
}

// What it will put up with at a face. Once it has set out for one, it needs no margin there.
fn Hand.limits_at(self, face: Cell) -> Limits {
  if @heading_for == face { hazards.safe } else { hazards.inviting }
}

// A face, and a cell to dig it from.
data Site { face: Cell, stand: Cell }

data Offer { crew: Size, site: Site, is_urgent: Bool, steps: Int, is_posted: Bool }

// What an assignment says is so of the mine, for this crew.
pub spec fn Assignment.is_true(self, mine: Mine, hand: Hand) -> Bool {
  match self {
    :dig(face) => hand.may_take(mine, face) and are_adjacent(face, hand.at)
    :walk(face, _) => hand.may_take(mine, face)
    :wait(holdup) => holdup.is_true(mine, hand)
  }
}

spec fn Hand.may_take(self, mine: Mine, face: Cell) -> Bool {
  mine.workings.is_marked(face) and posts.is_within(@post, face)
}

pub spec fn Hand.can_reach(self, mine: Mine, face: Cell) -> Bool {
  is_in_reach(mine, @at, face) and posts.is_within(@post, face)
}

pub spec fn Holdup.is_true(self, mine: Mine, hand: Hand) -> Bool {
  has_marks = any face: Cell { hand.may_take(mine, face) }
  has_reach = any face: Cell { hand.can_reach(mine, face) }
  match self {
    :nothing_marked => not has_marks
    :out_of_reach => has_marks and not has_reach
    :faces_taken => has_reach  // `assign` claims that other crews have all such faces.
    :unsafe(danger) => has_reach and danger.is_true(mine, hazards.inviting)
  }
}

// The face is marked, and some chain of open cells leads from beside it to `at`.
spec fn is_in_reach(mine: Mine, at: Cell, face: Cell) -> Bool {
  mine.workings.is_marked(face) and any route: Route { is_tunnel(mine, face, route.cells, at) }
}

spec fn is_tunnel(mine: Mine, face: Cell, route: [Cell], end: Cell) -> Bool {
  route.size > 0
    and are_adjacent(face, route[0])
    and route[route.size - 1] == end
    and (every at in 0..route.size { mine.workings.is_open(route[at]) })
    and every at in 1..route.size { are_adjacent(route[at - 1], route[at]) }
}

pub spec fn has_face(assignment: Assignment?, face: Cell) -> Bool {
  assignment is some(:dig(own) | :walk(own, _)) and own == face
}

// Returns an assignment for each crew that's to be had. Crews first take a face each, and
// then those that are left may each join one of them.
pub fn assign(mine: Mine, crews: [Hand?]) -> List<Assignment?> {
  claim result.size == crews.size
  claim every crew in 0..crews.size {
    if crews[crew] is some(hand) and result[crew] is some(:walk(_, step)) {
      are_adjacent(hand.at, step) and mine.is_passable(step)
    }
  }

  claim every crew in 0..crews.size {
    if result[crew] is some(assignment) {
      crews[crew] is some(hand) and assignment.is_true(mine, hand)
    }
  }

  claim every crew in 0..crews.size {
    every face: Cell {
      if crews[crew] is some(hand)
          and result[crew] is some(:wait(:faces_taken))
          and hand.can_reach(mine, face) {
        any other in 0..crews.size { has_face(result[other], face) }
      }
    }
  }

  // No face ever has three crews.
  claim every a in 0..crews.size {
    every b in 0..a {
      every c in 0..b {
        every face: Cell {
          not (has_face(result[a], face)
            and has_face(result[b], face)
            and has_face(result[c], face))
        }
      }
    }
  }

  sites = find_sites(mine)
  is_safe =
    List.filled_by(cell_count, cell => mine.is_passable(cell) and danger_at(mine, cell) is none)
  offers = make_offers(mine, crews, sites, is_safe)
  leaders = take_best(offers)
  is_any_posted = crews.any(hand => hand is some(Hand { post: some(_), .. }))
  helpers = take_best(offers.filter(offer => is_any_posted and offer.can_join(leaders)))
  taken = leaders + helpers
  assignments: List<Assignment?> = List.filled_by(crews.size, crew => {
    hand = try crews[crew]
    match taken.first_where(offer => offer.crew == crew) {
      some(offer) => head_for(offer.site, hand.at, is_safe)
      none => :wait(holdup(mine, hand, sites, offers.filter(offer => offer.crew == crew)))
    }
  })

  prove every offer in taken { has_face(assignments[offer.crew], offer.site.face) }

  // A crew waits only if each face that it was offered went to another.
  prove every offer in offers {
    if assignments[offer.crew] is some(:wait(_)) {
      taken.any(other => other.site.face == offer.site.face)
    }
  }

  assignments
}

spec fn Site.is_in(self, mine: Mine) -> Bool {
  mine.workings.is_marked(@face) and mine.workings.is_open(@stand) and are_adjacent(@face, @stand)
}

fn find_sites(mine: Mine) -> List<Site> {
  claim every site: Site { result.has(site) == site.is_in(mine) }

  var sites = List<Site>()
  for face in 0..cell_count {
    if not mine.workings.is_marked(face) { continue }
    for direction in Direction.all {
      if neighbor(face, direction) is some(stand) and mine.workings.is_open(stand) {
        sites.push(Site { face, stand })
      }
    }
  }

  sites
}

// Each site that each crew could safely work from, best first.
fn make_offers(mine: Mine, crews: [Hand?], sites: [Site], is_safe: [Bool]) -> List<Offer> {
  claim every offer in result {
    offer.crew < crews.size
      and sites.has(offer.site)
      and crews[offer.crew] is some(hand)
      and posts.is_within(hand.post, offer.site.face)
  }

  var offers = List<Offer>()
  for crew, available in crews {
    hand = available else continue
    walks = Walks.toward([hand.at], is_safe)
    for site in sites {
      if not posts.allows(hand.post, site.face) { continue }
      steps = walks.steps(site.stand) else continue
      if steps > 0 and danger_at(mine, site.stand, hand.limits_at(site.face)) is not none {
        continue
      }

      is_urgent = mine.workings.tiles[site.face].mark is :urgent
      offers.push(Offer { crew, site, is_urgent, steps, is_posted: hand.post is not none })
    }
  }

  offers.sorted_by(offer => (not offer.is_urgent, offer.steps))
}

fn Offer.clashes_with(self, other: Offer) -> Bool {
  other.crew == @crew or other.site.face == @site.face
}

// Two crews share a face only if either of them is posted.
fn Offer.can_join(self, leaders: [Offer]) -> Bool {
  leaders.any(leader => leader.site.face == @site.face and (leader.is_posted or @is_posted))
    and not leaders.any(leader => leader.crew == @crew)
}

fn take_best(offers: [Offer]) -> List<Offer> {
  claim every offer in result { offers.has(offer) }

  // An offer is passed over only if its crew or its face is taken, and neither is taken twice.
  claim every offer in offers { result.any(other => offer.clashes_with(other)) }
  claim every a in result {
    every b in result { a == b or not a.clashes_with(b) }
  }

  var taken = List<Offer>()
  for offer in offers {
    if not taken.any(other => offer.clashes_with(other)) { taken.push(offer) }
  }

  taken
}

fn head_for(site: Site, at: Cell, is_safe: [Bool]) -> Assignment {
  claim has_face(result, site.face)
  claim if result is :dig(_) { at == site.stand }
  claim if result is :walk(_, step) {
    is_safe.size == cell_count and are_adjacent(at, step) and is_safe[step]
  }

  if at == site.stand { return :dig(site.face) }
  step = Walks.toward([site.stand], is_safe).next_step(at) else panic("its offer had a safe walk")
  :walk(site.face, step)
}

// `offers` are the ones that this crew could have taken, if other crews hadn't.
fn holdup(mine: Mine, hand: Hand, sites: [Site], offers: [Offer]) -> Holdup {
  proved require every site: Site { sites.has(site) == site.is_in(mine) }
  claim result.is_true(mine, hand)
  claim every face: Cell {
    if result is :faces_taken and hand.can_reach(mine, face) {
      offers.any(offer => offer.site.face == face)
    }
  }

  tunnels = Walks.toward([hand.at], List.filled_by(cell_count, cell => mine.workings.is_open(cell)))
  in_reach = sites.filter(
    site => posts.allows(hand.post, site.face) and tunnels.steps(site.stand) is not none
  )
  prove every site in in_reach { hand.can_reach(mine, site.face) } by {
    search_matches_tunnels(mine, hand.at, tunnels, site.face)
  }

  prove every face: Cell {
    if hand.can_reach(mine, face) { in_reach.any(site => site.face == face) }
  } by {
    search_matches_tunnels(mine, hand.at, tunnels, face)
  }

  for site in in_reach {
    if offers.any(offer => offer.site.face == site.face) { continue }
    return :unsafe(obstacle(mine, hand, tunnels, site) else panic("a safe site is always offered"))
  }

  if not in_reach.is_empty() {
    :faces_taken
  } else if posts.has_marks(hand.post, mine.workings) {
    :out_of_reach
  } else {
    :nothing_marked
  }
}

// What's wrong where a crew would stand, or else on the way there.
fn obstacle(mine: Mine, hand: Hand, tunnels: Walks, site: Site) -> Danger? {
  claim if result is some(danger) { danger.is_true(mine, hazards.inviting) }

  var cell = site.stand, danger = danger_at(mine, site.stand, hand.limits_at(site.face))
  while danger is none and tunnels.steps(cell) != 0 {
    cell = tunnels.next_step(cell) else panic("the stand can be reached")
    danger = danger_at(mine, cell)
  }

  danger
}

// A face is in reach just when a search of the open cells gets to one that's beside it.
proof fn search_matches_tunnels(mine: Mine, at: Cell, tunnels: Walks, face: Cell) {
  require tunnels.goals == [at]
  require every cell: Cell { tunnels.passable[cell] == mine.workings.is_open(cell) }
  claim every stand: Cell {
    if Site { face, stand }.is_in(mine) and tunnels.ways[stand] is not none {
      is_in_reach(mine, at, face)
    }
  } by {
    // The walk that the search found is an example of such a tunnel.
    found = Route { cells: tunnels.route_from(stand) }
    prove if Site { face, stand }.is_in(mine) and tunnels.ways[stand] is not none {
      is_tunnel(mine, face, found.cells, at)
    }
  }

  claim if is_in_reach(mine, at, face) {
    any stand: Cell {
      Site { face, stand }.is_in(mine) and tunnels.ways[stand] is not none
    }
  }

  // The search misses no route, so it gets to the first cell of any tunnel from the face.
  prove every route: Route {
    if mine.workings.is_marked(face) and is_tunnel(mine, face, route.cells, at) {
      Site { face, stand: route.cells[0] }.is_in(mine) and tunnels.ways[route.cells[0]] is not none
    }
  } by {
    if is_tunnel(mine, face, route.cells, at) { walks.finds_every_route(tunnels, route.cells) }
  }
}
