// What each crew does next. Safety comes first, then its order, and then the job that it's given.
import ./calendar { ticks_per_hour }
import ./crew { Crew, Duty, StandingOrder }
import ./grid { Cell, are_adjacent, cell_count, is_surface }
import ./hazards { Danger, danger_at }
import ./jobs { Assignment, Hand }
import ./mine { Mine }
import ./ore { Ore }
import ./posts
import ./routes { has_way_out, is_way_out, ways_out }
import ./walks { Walks }

const rest_ticks = 3 * ticks_per_hour

// A crew has no room to fill more tubs than this.
const max_tubs = 3

// Returns the crews as they are one tick later.
pub fn step(crews: [Crew], mine: Mine, ore: Ore) -> List<Crew> {
  claim result.size == crews.size
  claim every at in 0..crews.size { behaves(mine, crews[at], result[at]) }

  // A crew that has to leave does so, if there's any way out from a cell beside it.
  claim every at in 0..crews.size {
    every route: [Cell] {
      if must_leave(mine, crews[at])
          and is_way_out(mine, route)
          and are_adjacent(crews[at].at, route[0]) {
        result[at].duty is :withdrawing(_) and result[at].at != crews[at].at
      }
    }
  }

  // Each of those steps leaves fewer to go, so it can't wander or pace back and forth. The same
  // goes for a crew that's called up.
  claim every at in 0..crews.size {
    if (must_leave(mine, crews[at])
          or (crews[at].order is :called_up and not is_surface(crews[at].at)))
        and ways_out(mine).steps(crews[at].at) is some(before) {
      ways_out(mine).steps(result[at].at) is some(after) and 0 <= after < before
    }
  }

  // From a cell that has flooded around it, it steps to the side that has the fewest to go.
  claim every at in 0..crews.size {
    if must_leave(mine, crews[at]) and not mine.is_passable(crews[at].at) {
      ways_out(mine).is_best_side(crews[at].at, result[at].at)
    }
  }

  claim reasons_are_true(mine, ore, crews, result)

  // A crew keeps its order, and obeys it whenever there's a way out from its cell or one beside it.
  claim every at in 0..crews.size { result[at].order == crews[at].order }
  claim every at in 0..crews.size {
    every route: [Cell] {
      if is_way_out(mine, route)
          and (route[0] == crews[at].at or are_adjacent(crews[at].at, route[0])) {
        obeys(result[at].duty, crews[at].order)
      }
    }
  }

  // No three crews are digging one face, or on their way to it.
  claim every a in 0..crews.size {
    every b in 0..a {
      every c in 0..b {
        if result[a].duty is :digging(face) | :walking(face) {
          not (is_bound_for(result[b].duty, face) and is_bound_for(result[c].duty, face))
        }
      }
    }
  }

  exits = ways_out(mine)
  prove every route: [Cell] {
    if is_way_out(mine, route) { exits.ways[route[0]] is not none }
  } by {
    if is_way_out(mine, route) { walks.finds_every_route(exits, route) }
  }

  retreats = crews.map(crew => retreat(crew, mine, exits) else come_up(crew, exits))
  available: List<Hand?> = List.filled_by(crews.size, at => if retreats[at] is none {
    hand(crews[at], exits)
  } else {
    none
  })

  assignments = jobs.assign(mine, available)
  List.filled_by(
    crews.size,
    at => retreats[at]
      else follow(crews[at], assignments[at] else panic("it was available"), ore, exits),
  )
}

// Returns the crews where they stand, each with the duty that it would choose right now. The duties
// from `step` go out of date as soon as anyone digs or hauls, or the player acts.
pub fn reconsider(crews: [Crew], mine: Mine, ore: Ore) -> List<Crew> {
  claim reasons_are_true(mine, ore, crews, result)
  claim every at in 0..crews.size {
    result[at].name == crews[at].name and result[at].at == crews[at].at
  }

  chosen = step(crews, mine, ore)
  List.filled_by(crews.size, at => Crew { ..crews[at], duty: chosen[at].duty })
}

// Returns none if the crew is free to work. Once it starts to withdraw, it goes all the way out.
fn retreat(crew: Crew, mine: Mine, exits: Walks) -> Crew? {
  if is_surface(crew.at) { return rest(crew) }
  here = danger_at(mine, crew.at)
  cause = if crew.duty is :withdrawing(first) { first } else { try here }
  if exits.next_step(crew.at) is some(next) {
    return Crew { ..crew, at: next, duty: :withdrawing(cause) }
  }

  danger = try here
  ticks = if crew.duty is :trapped(_, so_far) { so_far + 1 } else { 0 }
  Crew { ..crew, at: step_to_refuge(mine, crew.at) else crew.at, duty: :trapped(danger, ticks) }
}

fn rest(crew: Crew) -> Crew? {
  match crew.duty {
    :withdrawing(danger) => Crew { ..crew, duty: :resting(danger, rest_ticks) }
    :resting(danger, left) if left > 0 => Crew { ..crew, duty: :resting(danger, left - 1) }
    else => none
  }
}

// Returns none unless the crew is called up. With no way out it's free to work, and so to dig one.
fn come_up(crew: Crew, exits: Walks) -> Crew? {
  if crew.order is not :called_up { return none }
  if is_surface(crew.at) { return Crew { ..crew, duty: :standing_by } }
  Crew { ..crew, at: try exits.next_step(crew.at), duty: :coming_up }
}

// A step toward the nearest safe cell, for a crew that has no way out.
fn step_to_refuge(mine: Mine, from: Cell) -> Cell? {
  passable = List.filled_by(cell_count, cell => mine.is_passable(cell))
  cells: List<Cell> = List.filled_by(cell_count, cell => cell)
  refuges = cells.filter(cell => passable[cell] and danger_at(mine, cell) is none)
  Walks.toward(refuges, passable).next_step(from)
}

// A crew with no way out sets its post aside, so that it can dig one.
fn hand(crew: Crew, exits: Walks) -> Hand {
  Hand {
    at: crew.at,
    post: if has_way_out(exits, crew.at) { crew.post() } else { none },
    heading_for: if crew.duty is :walking(face) { face } else { none },
  }
}

fn follow(crew: Crew, assignment: Assignment, ore: Ore, exits: Walks) -> Crew {
  duty: Duty = match assignment {
    :dig(face) if ore.unmined[face] > 0 and ore.tubs_at(crew.at) >= max_tubs => :waiting_for_carts
    :dig(face) => :digging(face)
    :walk(face, next) => return Crew { ..crew, at: next, duty: :walking(face) }
    :wait(_) if exits.steps(crew.at) is none => :cut_off
    :wait(holdup) => :idle(holdup)
  }

  Crew { ..crew, duty }
}

// What every crew does in every tick. It moves at most one step, into a passable cell. And if it's
// in danger where it stands, it doesn't work.
spec fn behaves(mine: Mine, before: Crew, after: Crew) -> Bool {
  (after.at == before.at or (are_adjacent(before.at, after.at) and mine.is_passable(after.at)))
    and if is_in_danger(mine, before.at) { after.duty is :withdrawing(_) | :trapped(_, _) }
    and if after.duty is :digging(_) { after.at == before.at }
}

// Each crew's duty in `after` is true of the mine, where that crew stood in `before`.
pub spec fn reasons_are_true(mine: Mine, ore: Ore, before: [Crew], after: [Crew]) -> Bool {
  after.size == before.size
    and (every at in 0..before.size { is_true(after[at].duty, mine, ore, before[at]) })
    and every at in 0..before.size {
      every face: Cell {
        if after[at].duty is :idle(:faces_taken) and as_ordered(before[at]).can_reach(mine, face) {
          any other in 0..before.size { has_face(after[other].duty, before[other].at, face) }
        }
      }
    }
}

spec fn is_true(duty: Duty, mine: Mine, ore: Ore, crew: Crew) -> Bool {
  match duty {
    :digging(face) => mine.workings.is_marked(face) and are_adjacent(face, crew.at)
    :walking(face) => mine.workings.is_marked(face)
    :waiting_for_carts => ore.tubs_at(crew.at) >= 3
    :idle(holdup) => holdup.is_true(mine, as_ordered(crew))
    :cut_off => every route: [Cell] { not (is_way_out(mine, route) and route[0] == crew.at) }
    :trapped(danger, _) => is_felt(mine, danger, crew.at) and every route: [Cell] {
      not (is_way_out(mine, route) and are_adjacent(crew.at, route[0]))
    }

    // These keep the danger that drove the crew out, as it was then.
    :withdrawing(danger) =>
      is_felt(mine, danger, crew.at) or (crew.duty is :withdrawing(first) and first == danger)
    :resting(danger, _) => is_surface(crew.at)
      and crew.duty is :withdrawing(first) | :resting(first, _)
      and first == danger

    :coming_up => crew.order is :called_up and not is_surface(crew.at)
    :standing_by => crew.order is :called_up and is_surface(crew.at)
  }
}

spec fn as_ordered(crew: Crew) -> Hand {
  Hand { at: crew.at, post: if crew.order is :posted(post) { post } else { none } }
}

spec fn obeys(duty: Duty, order: StandingOrder) -> Bool {
  match order {
    :free => true
    :posted(post) => if duty is :digging(face) | :walking(face) { posts.is_within(post, face) }
    :called_up => duty is :coming_up | :standing_by | :withdrawing(_) | :resting(_, _)
  }
}

spec fn is_bound_for(duty: Duty, face: Cell) -> Bool {
  duty is :digging(own) | :walking(own) and own == face
}

spec fn has_face(duty: Duty, stand: Cell, face: Cell) -> Bool {
  is_bound_for(duty, face) or (duty is :waiting_for_carts and are_adjacent(face, stand))
}

spec fn is_felt(mine: Mine, danger: Danger, cell: Cell) -> Bool {
  danger.at == cell and danger.is_true(mine, hazards.Limits { water: 39, air: 50, degrees: 35 })
}

spec fn is_in_danger(mine: Mine, cell: Cell) -> Bool {
  not is_surface(cell)
    and (mine.water.levels[cell] >= 4000
      or mine.climate.percent_fresh(cell) < 50
      or mine.climate.degrees(cell) >= 36)
}

spec fn must_leave(mine: Mine, crew: Crew) -> Bool {
  is_in_danger(mine, crew.at) or (crew.duty is :withdrawing(_) and not is_surface(crew.at))
}
