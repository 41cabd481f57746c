// Which crew digs which marked cell. Urgent marks come first, and then the nearest.
import ./grid { Cell, Direction, are_adjacent, cell_count, neighbor }
import ./hazards { Danger, danger_at }
import ./mine { Mine }
import ./walks { Walks }

// Why a crew has no job.
pub type Holdup = nothing_marked | out_of_reach | faces_taken | unsafe(Danger)

// A crew is either beside its face, or has a `step` to take toward it.
pub type Assignment = dig(face: Cell) | walk(face: Cell, step: Cell) | wait(Holdup)

// A face, and a cell to dig it from.
data Site { face: Cell, stand: Cell }

data Offer { crew: Size, site: Site, is_urgent: Bool, steps: Int }

// Returns an assignment for the crew in each of these cells, or none where there's no crew to be
// had. No two get the same face.
pub fn assign(mine: Mine, crews: [Cell?]) -> List<Assignment?> {
  claim result.size == crews.size
  claim every crew in 0..crews.size {
    if crews[crew] is some(at) and result[crew] is some(:walk(_, step)) {
      are_adjacent(at, step) and mine.is_passable(step)
    }
  }

  sites = find_sites(mine)
  is_safe =
    List.filled_by(cell_count, cell => mine.is_passable(cell) and danger_at(mine, cell) is none)
  offers = make_offers(mine, crews, sites, is_safe)
  taken = take_best(offers)
  List.filled_by(crews.size, crew => {
    at = try crews[crew]
    match taken.first_where(offer => offer.crew == crew) {
      some(offer) => head_for(offer.site, at, is_safe)
      none => :wait(holdup(mine, at, sites, offers.filter(offer => offer.crew == crew)))
    }
  })
}

fn find_sites(mine: Mine) -> List<Site> {
  var sites = List<Site>()
  for face in 0..cell_count {
    if not mine.workings.is_marked(face) { continue }
    for direction in Direction.all {
      if neighbor(face, direction) is some(stand) and mine.workings.is_open(stand) {
        sites.push(Site { face, stand })
      }
    }
  }

  sites
}

// Each site that each crew could safely work from, best first.
fn make_offers(mine: Mine, crews: [Cell?], sites: [Site], is_safe: [Bool]) -> List<Offer> {
  var offers = List<Offer>()
  for crew, at in crews {
    walks = Walks.toward([at else continue], is_safe)
    for site in sites {
      steps = walks.steps(site.stand) else continue
      if steps > 0 and danger_at(mine, site.stand, hazards.inviting) is not none { continue }
      is_urgent = mine.workings.tiles[site.face].mark is :urgent
      offers.push(Offer { crew, site, is_urgent, steps })
    }
  }

  offers.sorted_by(offer => (not offer.is_urgent, offer.steps))
}

fn take_best(offers: [Offer]) -> List<Offer> {
  var taken = List<Offer>()
  for offer in offers {
    if not taken.any(other => other.crew == offer.crew or other.site.face == offer.site.face) {
      taken.push(offer)
    }
  }

  taken
}

fn head_for(site: Site, at: Cell, is_safe: [Bool]) -> Assignment {
  if at == site.stand { return :dig(site.face) }
  step = Walks.toward([site.stand], is_safe).next_step(at) else panic("its offer had a safe walk")
  :walk(site.face, step)
}

// `offers` are the ones that this crew could have taken, if other crews hadn't.
fn holdup(mine: Mine, at: Cell, sites: [Site], offers: [Offer]) -> Holdup {
  tunnels = Walks.toward([at], List.filled_by(cell_count, cell => mine.workings.is_open(cell)))
  for site in sites {
    if tunnels.steps(site.stand) is none { continue }
    if offers.any(offer => offer.site.face == site.face) { continue }
    if obstacle(mine, tunnels, site.stand) is some(danger) { return :unsafe(danger) }
  }

  if not offers.is_empty() {
    :faces_taken
  } else if mine.workings.tiles.any(tile => tile.mark is not :unmarked) {
    :out_of_reach
  } else {
    :nothing_marked
  }
}

// What's wrong where a crew would stand, or else on the way there.
fn obstacle(mine: Mine, tunnels: Walks, stand: Cell) -> Danger? {
  var cell = stand, danger = danger_at(mine, stand, hazards.inviting)
  while danger is none and tunnels.steps(cell) != 0 {
    cell = tunnels.next_step(cell) else panic("the stand can be reached")
    danger = danger_at(mine, cell)
  }

  danger
}
