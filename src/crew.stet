// What a crew does next, and why. Its duty holds the reason that it isn't digging.
import ./accounts { daily_wage }
import ./calendar { ticks_per_day, ticks_per_hour }
import ./grid { Cell, are_adjacent, cell_count, depth_in_meters, is_surface }
import ./hazards { Danger, danger_at }
import ./jobs { Assignment, Hand, Holdup }
import ./mine { Mine }
import ./ore { Ore }
import ./posts
import ./routes { has_way_out, is_way_out, ways_out }
import ./walks { Walks }

const rest_ticks = 3 * ticks_per_hour

// A crew that's trapped in danger for this long is lost.
pub const endurance_ticks = 3 * ticks_per_day

// A crew has no room to fill more tubs than this.
const max_tubs = 3

// Follows the explanation of a crew that works on while it's shut in.
pub const no_way_out = "It has no way out."

pub type Duty =
  | digging(face: Cell)
  | walking(face: Cell)
  | waiting_for_carts
  | idle(Holdup)
  | cut_off  // safe for now, but with no work and no way out
  | withdrawing(Danger)
  | trapped(Danger, ticks: Size)
  | resting(Danger, ticks_left: Size)
  | coming_up
  | standing_by

// What the player last told a crew to do.
pub type StandingOrder = free | posted(Cell) | called_up

// The worst that a crew has met since it lost its last way out.
pub type Emergency = shut_in | endangered

pub data Crew {
  name: Text,
  at: Cell,
  duty: Duty = :idle(:nothing_marked),
  emergency: Emergency? = none,  // none while it has a way out
  order: StandingOrder = :free,
  standby_ticks: Size = 0,  // the whole ticks in a row that it has spent called up on the surface
}

// Returns the crews as they are one tick later.
pub fn step(crews: [Crew], mine: Mine, ore: Ore) -> List<Crew> {
  claim result.size == crews.size
  claim every at in 0..crews.size { behaves(mine, crews[at], result[at]) }

  // A crew that has to leave does so, if there's any way out from a cell beside it.
  claim every at in 0..crews.size {
    every route: [Cell] {
      if must_leave(mine, crews[at])
          and is_way_out(mine, route)
          and are_adjacent(crews[at].at, route[0]) {
        result[at].duty is :withdrawing(_) and result[at].at != crews[at].at
      }
    }
  }

  // Each of those steps leaves fewer to go, so it can't wander or pace back and forth. The same
  // goes for a crew that's called up.
  claim every at in 0..crews.size {
    if (must_leave(mine, crews[at])
          or (crews[at].order is :called_up and not is_surface(crews[at].at)))
        and ways_out(mine).steps(crews[at].at) is some(before) {
      ways_out(mine).steps(result[at].at) is some(after) and 0 <= after < before
    }
  }

  // From a cell that has flooded around it, it steps to the side that has the fewest to go.
  claim every at in 0..crews.size {
    if must_leave(mine, crews[at]) and not mine.is_passable(crews[at].at) {
      ways_out(mine).is_best_side(crews[at].at, result[at].at)
    }
  }

  claim reasons_are_true(mine, ore, crews, result)

  // A crew keeps its order, and obeys it whenever there's a way out from its cell or one beside it.
  claim every at in 0..crews.size { result[at].order == crews[at].order }
  claim every at in 0..crews.size {
    every route: [Cell] {
      if is_way_out(mine, route)
          and (route[0] == crews[at].at or are_adjacent(crews[at].at, route[0])) {
        result[at].duty.obeys(crews[at].order)
      }
    }
  }

  // No three crews are digging one face, or on their way to it.
  claim every a in 0..crews.size {
    every b in 0..a {
      every c in 0..b {
        if result[a].duty is :digging(face) | :walking(face) {
          not (result[b].duty.is_bound_for(face) and result[c].duty.is_bound_for(face))
        }
      }
    }
  }

  exits = ways_out(mine)
  prove every route: [Cell] {
    if is_way_out(mine, route) { exits.ways[route[0]] is not none }
  } by {
    if is_way_out(mine, route) { walks.finds_every_route(exits, route) }
  }

  retreats = crews.map(crew => crew.retreat(mine, exits) else crew.come_up(exits))
  available: List<Hand?> = List.filled_by(crews.size, at => if retreats[at] is none {
    crews[at].hand(exits)
  } else {
    none
  })

  assignments = jobs.assign(mine, available)
  List.filled_by(
    crews.size,
    at => retreats[at]
      else crews[at].follow(assignments[at] else panic("it was available"), ore, exits),
  )
}

// Returns the crews where they stand, each with the duty that it would choose right now. The duties
// from `step` go out of date as soon as anyone digs, hauls or gives an order.
pub fn reconsider(crews: [Crew], mine: Mine, ore: Ore) -> List<Crew> {
  claim reasons_are_true(mine, ore, crews, result)
  claim every at in 0..crews.size {
    result[at].name == crews[at].name and result[at].at == crews[at].at
  }

  chosen = step(crews, mine, ore)
  List.filled_by(crews.size, at => Crew { ..crews[at], duty: chosen[at].duty })
}

// What every crew does in every tick. It moves at most one step, into a passable cell. And if it's
// in danger where it stands, it doesn't work.
spec fn behaves(mine: Mine, before: Crew, after: Crew) -> Bool {
  (after.at == before.at or (are_adjacent(before.at, after.at) and mine.is_passable(after.at)))
    and if is_in_danger(mine, before.at) { after.duty is :withdrawing(_) | :trapped(_, _) }
    and if after.duty is :digging(_) { after.at == before.at }
}

// Each crew's duty in `after` is true of the mine, where that crew stood in `before`.
pub spec fn reasons_are_true(mine: Mine, ore: Ore, before: [Crew], after: [Crew]) -> Bool {
  after.size == before.size
    and (every at in 0..before.size { after[at].duty.is_true(mine, ore, before[at]) })
    and every at in 0..before.size {
      every face: Cell {
        if after[at].duty is :idle(:faces_taken) and before[at].as_ordered().can_reach(mine, face) {
          any other in 0..before.size { after[other].duty.has_face(before[other].at, face) }
        }
      }
    }
}

spec fn Duty.is_true(self, mine: Mine, ore: Ore, crew: Crew) -> Bool {
  match self {
    :digging(face) => mine.workings.is_marked(face) and are_adjacent(face, crew.at)
    :walking(face) => mine.workings.is_marked(face)
    :waiting_for_carts => ore.tubs_at(crew.at) >= 3
    :idle(holdup) => holdup.is_true(mine, crew.as_ordered())
    :cut_off => every route: [Cell] { not (is_way_out(mine, route) and route[0] == crew.at) }
    :trapped(danger, _) => is_felt(mine, danger, crew.at) and every route: [Cell] {
      not (is_way_out(mine, route) and are_adjacent(crew.at, route[0]))
    }

    // These keep the danger that drove the crew out, as it was then.
    :withdrawing(danger) =>
      is_felt(mine, danger, crew.at) or (crew.duty is :withdrawing(first) and first == danger)
    :resting(danger, _) => is_surface(crew.at)
      and crew.duty is :withdrawing(first) | :resting(first, _)
      and first == danger

    :coming_up => crew.order is :called_up and not is_surface(crew.at)
    :standing_by => crew.order is :called_up and is_surface(crew.at)
  }
}

spec fn Crew.as_ordered(self) -> Hand {
  Hand { at: @at, post: if @order is :posted(post) { post } else { none } }
}

spec fn Duty.obeys(self, order: StandingOrder) -> Bool {
  match order {
    :free => true
    :posted(post) => if self is :digging(face) | :walking(face) { posts.is_within(post, face) }
    :called_up => self is :coming_up | :standing_by | :withdrawing(_) | :resting(_, _)
  }
}

spec fn Duty.is_bound_for(self, face: Cell) -> Bool {
  self is :digging(own) | :walking(own) and own == face
}

spec fn Duty.has_face(self, stand: Cell, face: Cell) -> Bool {
  @is_bound_for(face) or (self is :waiting_for_carts and are_adjacent(face, stand))
}

spec fn is_felt(mine: Mine, danger: Danger, cell: Cell) -> Bool {
  danger.at == cell and danger.is_true(mine, hazards.Limits { water: 39, air: 50, degrees: 35 })
}

spec fn is_in_danger(mine: Mine, cell: Cell) -> Bool {
  not is_surface(cell)
    and (mine.water.levels[cell] >= 4000
      or mine.climate.percent_fresh(cell) < 50
      or mine.climate.degrees(cell) >= 36)
}

spec fn must_leave(mine: Mine, crew: Crew) -> Bool {
  is_in_danger(mine, crew.at) or (crew.duty is :withdrawing(_) and not is_surface(crew.at))
}

// It has no way out, and its duty doesn't say so.
pub fn Crew.is_working_shut_in(self, exits: Walks) -> Bool {
  @duty is :digging(_) | :walking(_) | :waiting_for_carts and not has_way_out(exits, @at)
}

// An emergency only gets worse, until there's a way out again.
pub fn Crew.update_emergency(edit self, exits: Walks) {
  @emergency = if has_way_out(exits, @at) {
    none
  } else if @duty is :trapped(_, _) {
    :endangered
  } else {
    @emergency else :shut_in
  }
}

// Returns none if the crew is free to work. Once it starts to withdraw, it goes all the way out.
fn Crew.retreat(self, mine: Mine, exits: Walks) -> Crew? {
  if is_surface(@at) { return @rest() }
  here = danger_at(mine, @at)
  cause = if @duty is :withdrawing(first) { first } else { try here }
  if exits.next_step(@at) is some(next) {
    return Crew { ..self, at: next, duty: :withdrawing(cause) }
  }

  danger = try here
  ticks = if @duty is :trapped(_, so_far) { so_far + 1 } else { 0 }
  Crew { ..self, at: step_to_refuge(mine, @at) else @at, duty: :trapped(danger, ticks) }
}

fn Crew.rest(self) -> Crew? {
  match @duty {
    :withdrawing(danger) => Crew { ..self, duty: :resting(danger, rest_ticks) }
    :resting(danger, left) if left > 0 => Crew { ..self, duty: :resting(danger, left - 1) }
    else => none
  }
}

// Returns none unless the crew is called up. With no way out it's free to work, and so to dig one.
fn Crew.come_up(self, exits: Walks) -> Crew? {
  if @order is not :called_up { return none }
  if is_surface(@at) { return Crew { ..self, duty: :standing_by } }
  Crew { ..self, at: try exits.next_step(@at), duty: :coming_up }
}

// A step toward the nearest safe cell, for a crew that has no way out.
fn step_to_refuge(mine: Mine, from: Cell) -> Cell? {
  passable = List.filled_by(cell_count, cell => mine.is_passable(cell))
  cells: List<Cell> = List.filled_by(cell_count, cell => cell)
  refuges = cells.filter(cell => passable[cell] and danger_at(mine, cell) is none)
  Walks.toward(refuges, passable).next_step(from)
}

pub fn Crew.post(self) -> Cell? {
  if @order is :posted(post) { post } else { none }
}

// A crew with no way out sets its post aside, so that it can dig one.
fn Crew.hand(self, exits: Walks) -> Hand {
  Hand {
    at: @at,
    post: if has_way_out(exits, @at) { @post() } else { none },
    heading_for: if @duty is :walking(face) { face } else { none },
  }
}

fn Crew.follow(self, assignment: Assignment, ore: Ore, exits: Walks) -> Crew {
  duty: Duty = match assignment {
    :dig(face) if ore.unmined[face] > 0 and ore.tubs_at(@at) >= max_tubs => :waiting_for_carts
    :dig(face) => :digging(face)
    :walk(face, next) => return Crew { ..self, at: next, duty: :walking(face) }
    :wait(_) if exits.steps(@at) is none => :cut_off
    :wait(holdup) => :idle(holdup)
  }

  Crew { ..self, duty }
}

// Runs before the crew moves, so the tick in which it reaches the surface doesn't count.
pub fn Crew.count_standby(edit self) {
  @standby_ticks = if @order is :called_up and is_surface(@at) { @standby_ticks + 1 } else { 0 }
}

// For the day that has just ended.
pub fn Crew.wage(self) -> Size {
  if @standby_ticks >= ticks_per_day { daily_wage / 2 } else { daily_wage }
}

pub fn Crew.is_lost(self) -> Bool { @duty is :trapped(_, ticks) and ticks >= endurance_ticks }

pub fn Crew.has_one_day_left(self) -> Bool {
  @duty is :trapped(_, ticks) and ticks == endurance_ticks - ticks_per_day
}

pub fn StandingOrder.describe(self) -> Text {
  match self {
    :free => "free"
    :posted(post) => "posted at {depth_in_meters(post)} m"
    :called_up => "called up"
  }
}

// What the crew is doing or why it has stopped, to follow its name.
pub fn Crew.explain(self, mine: Mine) -> Text {
  is_posted = @order is :posted(_)
  match @duty {
    :digging(face) => "is digging at {depth_in_meters(face)} m"
    :walking(face) => "is walking to a face at {depth_in_meters(face)} m"
    :waiting_for_carts => "has stopped: its tubs are full, and no cart has come"
    :idle(:nothing_marked) if is_posted => "has stopped: nothing is marked at its post"
    :idle(:out_of_reach) if is_posted =>
      "has stopped: no tunnel leads to the marked rock at its post"
    :idle(:faces_taken) if is_posted =>
      "has stopped: other crews have every face at its post in reach"
    :idle(:nothing_marked) => "has stopped: nothing is marked for digging"
    :idle(:out_of_reach) => "has stopped: no tunnel leads from here to the marked rock"
    :idle(:faces_taken) => "has stopped: other crews have every face it can reach"
    :idle(:unsafe(danger)) => "won't go to the face: {danger.describe()}"
    :cut_off if routes.is_walled_in(mine, @at) => "is cut off: every way out has been filled in"
    :cut_off => "is cut off: water or a fall blocks every way out"
    :withdrawing(danger) => "is withdrawing from {danger.describe()}"
    :trapped(danger, _) => "is TRAPPED, with no way out of {danger.describe()}"
    :resting(danger, _) => "is resting, after fleeing {danger.describe()}"
    :coming_up => "is coming up, as you ordered"
    :standing_by => "is standing by on the surface"
  }
}

// The same in at most 20 columns.
pub fn Crew.brief(self) -> Text {
  is_posted = @order is :posted(_)
  match @duty {
    :digging(face) => "digging, {depth_in_meters(face)} m"
    :walking(face) => "walking to {depth_in_meters(face)} m"
    :waiting_for_carts => "waiting for carts"
    :idle(:nothing_marked) if is_posted => "no marks at its post"
    :idle(:out_of_reach) if is_posted => "no way to its marks"
    :idle(:faces_taken) if is_posted => "no free face at post"
    :idle(:nothing_marked) => "nothing is marked"
    :idle(:out_of_reach) => "can't reach marks"
    :idle(:faces_taken) => "no free face"
    :idle(:unsafe(danger)) => "won't go: {danger.brief()}"
    :cut_off => "CUT OFF"
    :withdrawing(danger) => "fleeing {danger.brief()}"
    :trapped(danger, _) => "TRAPPED, {danger.brief()}"
    :resting(danger, _) => "resting, {danger.brief()}"
    :coming_up => "coming up"
    :standing_by => "standing by"
  }
}
