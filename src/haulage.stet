// Carts fetch the tubs, oldest first, and take the quickest way there and back.
import ./grid { Cell, Direction, are_adjacent, cell_count, column_of, is_surface, neighbor, width }
import ./mine { Mine }
import ./ore { Cart, Ore }
import ./regions { Regions }

// Times are in hundredths of a tick.
const tick = 100
const hand_winch_time = 8 * tick
const door_time = 2 * tick
const wading_time = tick
const wading_percent = 25

// What a cart can travel on during one tick.
type Tracks { mine: read Mine, ropes: List<Bool>, hoist_percent: Int }

// Returns none if a cart can't enter `to`.
fn Tracks.step_time(self, from: Cell, to: Cell) -> Int? {
  claim (result is not none) == @mine.is_passable(to)

  if not @mine.is_passable(to) { return none }
  var time = if column_of(from) != column_of(to) {
    tick
  } else if @ropes[min(from, to)] and @hoist_percent > 0 {
    min(tick * 100 / @hoist_percent, hand_winch_time)
  } else {
    hand_winch_time
  }

  if @mine.workings.active(to, :door) is not none { time += door_time }
  if @mine.water.percent_full(to) >= wading_percent { time += wading_time }
  time
}

// The quickest trip to `cell`, which begins with a step to `first`.
data Trip { time: Int, cell: Cell, first: Cell }

fn is_quicker(a: Trip, b: Trip) -> Bool { (a.time, a.cell, a.first) < (b.time, b.cell, b.first) }

// The quickest trip to any goal, by Dijkstra's algorithm.
fn Tracks.quickest(self, start: Cell, is_goal: fn(Cell) -> Bool) -> Trip? {
  var is_settled = List.filled(cell_count, false), trips = Heap<Trip>()
  trips.push(Trip { time: 0, cell: start, first: start }, is_quicker)
  while trips.pop(is_quicker) is some(trip) {
    if is_goal(trip.cell) { return trip }
    if replace(edit is_settled[trip.cell], true) { continue }
    for direction in Direction.all {
      next = neighbor(trip.cell, direction) else continue
      if is_settled[next] { continue }
      time = @step_time(trip.cell, next) else continue
      first = if trip.cell == start { next } else { trip.first }
      trips.push(Trip { time: trip.time + time, cell: next, first }, is_quicker)
    }
  }

  none
}

// How many ticks a cart would take from this cell to the surface, or none if it has no way there.
pub fn ticks_to_surface(mine: Mine, hoist_percent: Int, cell: Cell) -> Int? {
  tracks = Tracks { mine, ropes: mine.workings.ropes(), hoist_percent }
  tracks.quickest(cell, is_surface).map(trip => trip.time.ceil_div(tick))
}

// Runs every cart for one tick, and returns the cells that carts entered.
pub fn step(edit ore: Ore, mine: Mine, hoist_percent: Int) -> List<Cell> {
  // No cart jumps, or drives into rock, rubble or a flood.
  claim ore.carts.size == (old ore.carts).size
  claim every index in 0..ore.carts.size {
    keeps_to_tracks(mine, (old ore.carts)[index].at, ore.carts[index].at)
  }

  tracks = Tracks { mine, ropes: mine.workings.ropes(), hoist_percent }
  regions = Regions.new(mine)
  var entered = List<Cell>()
  for index in 0..ore.carts.size {
    invariant every other in 0..ore.carts.size {
      if other < index {
        keeps_to_tracks(mine, (old ore.carts)[other].at, ore.carts[other].at)
      } else {
        ore.carts[other] == (old ore.carts)[other]
      }
    }

    if drive(edit ore, index, tracks, regions) is some(cell) { entered.push(cell) }
  }

  entered
}

spec fn keeps_to_tracks(mine: Mine, from: Cell, to: Cell) -> Bool {
  to == from or (are_adjacent(from, to) and mine.is_passable(to))
}

// Returns the cell that the cart entered, if it moved.
fn drive(edit ore: Ore, index: Size, tracks: Tracks, regions: Regions) -> Cell? {
  proved require index < ore.carts.size
  claim ore.carts.size == (old ore.carts).size
  claim keeps_to_tracks(tracks.mine, (old ore.carts)[index].at, ore.carts[index].at)
  claim every other in 0..ore.carts.size {
    if other != index { ore.carts[other] == (old ore.carts)[other] }
  }

  // A cart searches at most once, and never in vain, which would take in every tunnel in its reach.
  claim Tracks.quickest.calls.size <= 1
  claim if succeeds {
    every Tracks.quickest(_, _, _) returned trip { trip is not none }
  }

  cart = ore.carts[index]
  if cart.delay >= tick {
    ore.set_delay(index, cart.delay - tick)
  } else if cart.copper > 0 and is_surface(cart.at) {
    ore.sell(index)
  } else if cart.errand == cart.at {
    ore.load(index)
    ore.set_errand(index, none)
  } else {
    (errand, trip) = plan(ore, index, tracks, regions)
    ore.set_errand(index, errand)
    next = try trip?.first
    if next == cart.at { return none }
    time = tracks.step_time(cart.at, next) else panic("a trip's first step is passable")
    ore.roll(index, next)
    ore.set_delay(index, cart.delay + time - tick)
    return next
  }

  none
}

// Returns the cart's errand and its trip. A cart with a load, or with nothing to fetch, heads for
// the surface.
fn plan(ore: Ore, index: Size, tracks: Tracks, regions: Regions) -> (Cell?, Trip?) {
  cart = ore.carts[index]
  if choose_errand(ore, cart, regions) is some(goal) {
    return (goal, tracks.quickest(cart.at, cell => cell == goal) else panic("it has a route"))
  }

  for exit in 0..width {
    if regions.has_route(cart.at, exit) {
      return (none, tracks.quickest(cart.at, is_surface) else panic("it has a way out"))
    }
  }

  (none, none)
}

// An empty cart keeps its errand for as long as it can get there. With none, it takes the oldest
// tub in its reach that no cart is coming for.
fn choose_errand(ore: Ore, cart: Cart, regions: Regions) -> Cell? {
  if cart.copper > 0 { return none }
  if cart.errand is some(goal) {
    return if regions.has_route(cart.at, goal) { goal } else { none }
  }

  var errands = ore.carts.filter_map(other => other.errand)
  for tub in ore.tubs {
    if not regions.has_route(cart.at, tub.at) { continue }
    claimed = errands.find(tub.at) else return tub.at
    _ = errands.swap_remove(claimed)
  }

  none
}
