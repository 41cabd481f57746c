// Bad luck. About every six days, something goes wrong.
import random
import ./calendar { ticks_per_day }
import ./game { Game }
import ./grid { Cell, cell_count, depth_in_meters, row_of }
import ./mine { stays_out_of_rock }

// A new owner is left in peace at first.
const quiet_days = 12
const days_between = 6

// Mishaps underground happen at this row and below.
const first_row = 7

pub const inrush_litres = 350
pub const gas_fouling = 250_000
pub const power_cut_percent = 60

pub type Trouble = power_cut | inrush(Cell) | gas(Cell)

// Trouble that lasts from the tick `start` until `end`.
pub data Mishap { trouble: Trouble, start: Size, end: Size }

// The troubles that are happening now.
pub fn current(game: Game) -> List<Trouble> {
  game.mishaps.filter(mishap => mishap.start <= game.tick).map(mishap => mishap.trouble)
}

pub fn step(edit game: Game, edit rng: random.Rng) {
  // A mishap can only add water.
  claim game.mine.water.seeped >= old game.mine.water.seeped
  claim game.mine.water.pumped == old game.mine.water.pumped

  // It adds none to solid rock.
  claim stays_out_of_rock(game.mine.workings, old game.mine.water, game.mine.water)

  for mishap in copy game.mishaps {
    if mishap.start == game.tick { game.announce("The power cut has begun.") }
    if mishap.end == game.tick { game.announce(ending_news(mishap.trouble)) }
  }

  now = game.tick
  game.mishaps.retain(mishap => mishap.end > now)
  if now > quiet_days * ticks_per_day and rng.below(days_between * ticks_per_day) == 0 {
    strike(edit game, edit rng)
  }

  for trouble in current(game) {
    // A spring's cell may have been filled in since it burst.
    if trouble is :inrush(cell) and game.mine.workings.is_dug(cell) {
      game.mine.water.seep(cell, inrush_litres)
    }
  }
}

fn ending_news(trouble: Trouble) -> Text {
  match trouble {
    :power_cut => "Full power is back."
    :inrush(cell) => "The spring at {depth_in_meters(cell)} m has run dry."
    :gas(cell) => "The gas at {depth_in_meters(cell)} m has stopped."
  }
}

fn strike(edit game: Game, edit rng: random.Rng) {
  cells: List<Cell> = List.filled_by(cell_count, cell => cell)
  place = rng.choice(cells.filter(cell => row_of(cell) >= first_row and is_vacant(game, cell)))
  match (rng.below(4), place) {
    (0, _) => cut_power(edit game)
    (_, none) => {}
    (1, some(cell)) => {
      begin(edit game, :inrush(cell), in_days: 0, days: 2)
      game.announce(
        "A spring has burst in at {depth_in_meters(cell)} m.",
        is_alarm: true,
        place: cell,
      )
    }
    (2, some(cell)) => {
      begin(edit game, :gas(cell), in_days: 0, days: 2)
      game.announce(
        "Blackdamp is pouring from the rock at {depth_in_meters(cell)} m.",
        is_alarm: true,
        place: cell,
      )
    }
    (_, some(cell)) => {
      game.mine.workings.collapse(cell)
      game.announce(
        "The roof has fallen at {depth_in_meters(cell)} m.",
        is_alarm: true,
        place: cell,
      )
    }
  }
}

// A roof never falls on a crew, a cart or a machine.
fn is_vacant(game: Game, cell: Cell) -> Bool {
  game.mine.workings.is_open(cell)
    and game.mine.workings.tiles[cell].fitting is none
    and not game.crews.any(crew => crew.at == cell)
    and not game.ore.carts.any(cart => cart.at == cell)
}

fn cut_power(edit game: Game) {
  if game.mishaps.any(mishap => mishap.trouble is :power_cut) { return }
  begin(edit game, :power_cut, in_days: 1, days: 3)
  game.announce(
    "Fuel is short. From this time tomorrow, you'll have {power_cut_percent}% power for 3 days.",
    is_alarm: true,
  )
}

fn begin(edit game: Game, trouble: Trouble, in_days: Int, days: Int) {
  start = game.tick + in_days * ticks_per_day
  game.mishaps.push(Mishap { trouble, start, end: start + days * ticks_per_day })
}
