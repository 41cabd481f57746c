import ./geology { Geology }
import ./grid { cell_at }
import ./sketch { mine_of, place, tangled_mine }
import ./walks { Walks }

fn with_tubs(cells: [Cell], carts: Int) -> Ore {
  var ore = Ore.survey(Geology.uniform(:vein))
  for cell in cells { ore.fill_tub(cell_at(30, 50), 100, cell) }
  for _ in 0..carts { ore.add_cart(cell_at(0, 0)) }
  ore
}

// Ticks for one cart to fetch one tub, or none if it never does.
fn round_trip(drawing: Str, tub: Cell, hoist_percent: Int = 100) -> Int? {
  mine = mine_of(drawing)
  var ore = with_tubs([tub], 1)
  for ticks in 1..500 {
    _ = step(edit ore, mine, hoist_percent)
    if ore.sold > 0 { return ticks }
  }

  none
}

test "a hoist is quicker than winching by hand, as far as it has power" {
  shaft = "H" + "\n.".repeat(5)
  expect round_trip(shaft, cell_at(0, 6)) == 2 * (8 + 5) + 2
  expect round_trip(shaft, cell_at(0, 6), hoist_percent: 50) == 2 * (8 + 10) + 2
  expect round_trip(shaft, cell_at(0, 6), hoist_percent: 0) == 2 * 6 * 8 + 2
}

test "a shortcut speeds the carts, and a door in it slows them a little" {
  tub = cell_at(4, 3)
  expect ticks_to_surface(mine_of("H\n.\n.###.\n....."), 100, tub) == 8 + 4 + 3 + 8
  expect ticks_to_surface(mine_of("H\n.\n.....\n....."), 100, tub) == 4 + 2 + 8
  expect ticks_to_surface(mine_of("H\n.\n..D..\n....."), 100, tub) == 4 + 2 + 2 + 8
}

test "a tub behind a fall stays there, and doesn't hold up the others" {
  mine = mine_of(".\n..%.")
  var ore = with_tubs([cell_at(3, 2), cell_at(1, 2)], 1)
  for _ in 0..100 { _ = step(edit ore, mine, 100) }
  expect ore.sold == 100 and ore.tubs_at(cell_at(3, 2)) == 1
}

test "water slows a cart from 25%, and stops it from 75%" {
  (litres, ticks): (Int, Int?) = each((2499, 18), (2500, 19), (7499, 19), (7500, none))
  var mine = mine_of(".\n...")
  mine.water.seep(cell_at(1, 2), litres)
  expect ticks_to_surface(mine, 100, cell_at(2, 2)) == ticks
}

test "a cart goes round a flood, however much longer that takes" {
  var mine = mine_of(".\n...\n.#.\n...")
  mine.water.seep(cell_at(1, 2), 7500)
  var ore = with_tubs([cell_at(2, 2)], 1), entered = List<Cell>()
  for _ in 0..120 { entered += step(edit ore, mine, 100) }
  expect ore.sold == 100 and entered.has(cell_at(1, 4)) and not entered.has(cell_at(1, 2))
}

test "a loaded cart waits behind a flood, and comes up once it's pumped out" {
  var mine = mine_of(".\n...")
  var ore = with_tubs([cell_at(2, 2)], 1)
  while ore.carts[0].copper == 0 { _ = step(edit ore, mine, 100) }
  mine.water.seep(cell_at(1, 2), 7500)
  for _ in 0..50 { _ = step(edit ore, mine, 100) }
  expect ore.carts[0].at == cell_at(2, 2) and ore.carts[0].copper == 100
  mine.water.pump(cell_at(1, 2), 1)
  for _ in 0..50 { _ = step(edit ore, mine, 100) }
  expect ore.sold == 100
}

test "the oldest tub is fetched first, even if another is nearer" {
  mine = mine_of(".\n....")
  var ore = with_tubs([cell_at(3, 2), cell_at(1, 2)], 1)
  while ore.sold == 0 { _ = step(edit ore, mine, 100) }
  expect ore.tubs.map(tub => tub.at) == [cell_at(1, 2)]
}

test "only one cart goes for each tub" {
  mine = mine_of(".\n..")
  var ore = with_tubs([cell_at(1, 2), cell_at(1, 2)], 3)
  _ = step(edit ore, mine, 100)
  expect ore.carts.count(cart => cart.errand is not none) == 2
}

test "in any tunnels, carts sharing the work bring up just the tubs that have a way out" (
  bytes: [u8; 64],
  floods: [u8; 8],
  places: [u8; 4],
) {
  var mine = tangled_mine(bytes)
  for index, flood in floods {
    mine.water.seep(cell_at(flood % 8, index + 1), Int(flood) * 50)
  }

  cells: List<Cell> = places.map(place)
  var ore = with_tubs(cells, 3)
  for _ in 0..700 {
    entered = step(edit ore, mine, 100)
    expect entered.all(cell => mine.is_passable(cell))
  }

  ways_out =
    Walks.toward([cell_at(0, 0)], List.filled_by(cell_count, cell => mine.is_passable(cell)))
  expect ore.sold == 100 * cells.count(cell => ways_out.steps(cell) is not none)
}

// A tick of the carts done the slow way, by searching for each tub in turn until one is found.
fn plain_step(edit ore: Ore, mine: Mine) {
  tracks = Tracks { mine, ropes: mine.workings.ropes(), hoist_percent: 100 }
  for index in 0..ore.carts.size {
    cart = ore.carts[index]
    if cart.delay >= 100 {
      ore.set_delay(index, cart.delay - 100)
    } else if cart.copper > 0 and is_surface(cart.at) {
      ore.sell(index)
    } else if cart.errand == cart.at {
      ore.load(index)
      ore.set_errand(index, none)
    } else {
      wanted: List<Cell> = if cart.errand is some(cell) { [cell] } else { unclaimed(ore) }
      errand: Cell? = wanted.first_where(
        goal => cart.copper == 0 and tracks.quickest(cart.at, cell => cell == goal) is not none
      )
      ore.set_errand(index, errand)
      trip = tracks.quickest(cart.at, cell => cell == errand or errand is none and is_surface(cell))
        else continue
      if trip.first == cart.at { continue }
      ore.roll(index, trip.first)
      time = tracks.step_time(cart.at, trip.first) else panic("it's passable")
      ore.set_delay(index, cart.delay + time - 100)
    }
  }
}

// The cell of each tub that no cart is coming for. Those that are coming get the oldest ones there.
fn unclaimed(ore: Ore) -> List<Cell> {
  var cells = List<Cell>()
  for index, tub in ore.tubs {
    older = ore.tubs[..index].count(other => other.at == tub.at)
    if older >= ore.carts.count(cart => cart.errand == tub.at) { cells.push(tub.at) }
  }

  cells
}

// Each number picks a cell of the tangle.
type Event = tub(u8) | cart(u8) | flood(u8) | flood_cart(u8) | drain(u8) | dig(u8)

test "as tunnels open and close, every cart does just what a search for each tub would have it do" (
  bytes: [u8; 64],
  tubs: [u8; 6],
  carts: [u8; 3],
  events: [(Event, u8); 12],
) {
  var mine = tangled_mine(bytes)
  var ore = with_tubs(tubs.map(place), 2)
  for number in carts { ore.add_cart(place(number)) }
  for (event, wait) in events {
    match event {
      :tub(number) => ore.fill_tub(cell_at(31, 50), 10, place(number))
      :cart(number) => ore.add_cart(place(number))
      :flood(number) => mine.water.seep(place(number), 7500)
      :flood_cart(number) => mine.water.seep(ore.carts[number % ore.carts.size].at, 7500)
      :drain(number) => mine.water.pump(place(number), 10_000)
      :dig(number) => mine.workings.open_up(place(number))
    }

    for _ in 0..=wait % 12 {
      var expected = copy ore
      plain_step(edit expected, mine)
      _ = step(edit ore, mine, 100)
      expect ore == expected
    }
  }
}
