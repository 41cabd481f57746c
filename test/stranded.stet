// Times the ticks of a mine whose carts can't get where they'd go, against one where they can.
import /src/game { Game, shaft_head }
import /src/grid { Cell, cell_at, cell_count, row_of, width }

const barrier_row = 50
const tub_row = 52

// Every cell is dug, but for the row at 1,000 m if it's barred. There's a tub in each cell at
// 1,040 m, and 100 empty carts at the shaft head.
fn dug_out(is_barred: Bool) -> Game {
  var dug = Game.new(1)
  for cell in width..cell_count {
    if not is_barred or row_of(cell) != barrier_row { dug.mine.workings.open_up(cell) }
  }

  for column in 0..width { add_tub(edit dug, cell_at(column, tub_row)) }
  while dug.ore.carts.size < 100 { dug.ore.add_cart(shaft_head) }
  dug
}

fn add_tub(edit campaign: Game, at: Cell) {
  face = campaign.ore.unmined.find_where(copper => copper > 0) else panic("there's ore left")
  campaign.ore.fill_tub(face, 1, at)
}

fn with_tubs_below(take campaign: Game) -> Game {
  for cell in (barrier_row + 1) * width..cell_count { add_tub(edit campaign, cell) }
  campaign
}

// Adds 100 carts among the tubs. Some load one, and the rest find nothing to fetch.
fn with_carts_below(take campaign: Game) -> Game {
  for index in 0..100 { campaign.ore.add_cart(cell_at(index % width, tub_row)) }
  campaign
}

// How long the first 16 ticks take.
fn time_ticks(start: Game) -> Duration {
  var running = copy start
  began = Clock.monotonic()
  for _ in 0..16 { running.step() }
  Clock.monotonic() - began
}

// Each is timed at its best, since the machine may be busy.
fn expect_as_fast(title: Str, stranded: Game, free: Game) {
  var best = time_ticks(stranded), best_free = time_ticks(free)
  for _ in 0..4 {
    best = min(best, time_ticks(stranded))
    best_free = min(best_free, time_ticks(free))
  }

  Console.print("{title}: {best}, and {best_free} when they're in reach")
  if best > best_free * 2 { panic("{title} slow the clock") }
}

fn main() {
  (barred, open) = (dug_out(is_barred: true), dug_out(is_barred: false))
  expect_as_fast("tubs behind rock", barred, open)
  expect_as_fast("tubs in every cell behind rock", with_tubs_below(barred), with_tubs_below(open))
  expect_as_fast("carts behind rock", with_carts_below(barred), with_carts_below(open))

  var unmoved = copy barred
  for _ in 0..16 { unmoved.step() }
  if unmoved.ore != barred.ore { panic("a cart moved, with no tub in reach") }
}
