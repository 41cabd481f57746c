// Plays a whole campaign by the player's actions alone, to show that the game can be won.
import ./calendar { ticks_per_day, ticks_per_hour }
import ./game { Game }
import ./geology { shaft_column }
import ./grid { Cell, cell_at, column_of, width }
import ./play { Playable, Trial }
import ./power
import ./workings { Kind }

// The air goes down the inherited shaft and comes up a second one, past a pillar of rock.
const intake = shaft_column
const pillar = shaft_column + 1
const upcast = shaft_column + 2

// The levels above and below the lode.
const roof = 53
const floor = 58

fn Trial.pass_an_hour(edit self) {
  @run_ticks(ticks_per_hour)
  if @game.tick % ticks_per_day == 0 { expect_nothing_lost(@game) }
  @keep_house()
}

fn expect_nothing_lost(game: Game) {
  expect game.ore.surveyed == Game.new(game.seed).ore.surveyed
  for cell, tile in game.mine.workings.tiles {
    if tile.ground is :solid {
      expect game.mine.water.levels[cell] == 0
    } else {
      expect game.ore.unmined[cell] == 0
    }
  }
}

fn Trial.keep_house(edit self) {
  (cash, wanted) = (@game.accounts.cash, power.demand(@game.mine.workings).total())
  if cash < 10_000 { @act(:borrow) }
  if cash > 50_000 { @act(:repay) }
  if wanted > @game.generated_power + 20 { @act(:buy_generator) }
  needs_carts = @game.crews.any(crew => crew.duty is :waiting_for_carts)
  if needs_carts and @game.tick % (6 * ticks_per_hour) == 0 and @game.ore.carts.size < 20 {
    @act(:buy_cart)
  }
}

fn Trial.build(edit self, column: Int, row: Int, kind: Kind) {
  while @game.accounts.cash < kind.price and @game.ending is none { @pass_an_hour() }
  @act(:build(cell_at(column, row), kind))
}

// Digs these cells before anything else, and waits until they're open.
fn Trial.dig(edit self, cells: [Cell]) {
  for cell in cells { @act(:mark(cell, :urgent)) }
  while @game.ending is none and not cells.all(cell => @game.mine.workings.is_open(cell)) {
    @pass_an_hour()
  }
}

fn down(column: Int, from: Int, to: Int) -> List<Cell> {
  List.filled_by(to - from + 1, at => cell_at(column, from + at))
}

fn across(row: Int, from: Int, to: Int) -> List<Cell> {
  List.filled_by(to - from + 1, at => cell_at(from + at, row))
}

fn Trial.mark_ore(edit self, from_row: Int, to_row: Int) {
  for cell in from_row * width..to_row * width {
    if @game.ore.unmined[cell] > 0 and column_of(cell) != pillar { @act(:mark(cell, :normal)) }
  }
}

// Sinks both shafts a crosscut at a time, and works the veins that they pass through.
fn Trial.sink_shafts(edit self) {
  @act(:hire)
  @mark_ore(1, 8)
  @dig(down(upcast, 1, 3))
  for _ in 0..2 { @build(upcast, 1, :fan) }  // The second time turns it to blow up.

  var above = 4
  for row in [9, 13, 17, 21, 26, 30, 34, 38, 41, 47, 51] {
    @dig(down(intake, above, row) + down(upcast, above, row) + [cell_at(pillar, row)])
    @build(pillar, above, :door)
    for column in [intake, upcast] {
      // Two pumps stay under the aquifer.
      if above != 38 { @act(:clear(cell_at(column, above))) }
      if row >= 13 { @build(column, row, :pump) }
    }

    if row is 17 | 34 | 47 { @build(intake, row / 15 * 15, :hoist) }
    if row >= 34 { @build(intake, row / 4 - 3, :fan) }
    if row is 26 | 47 {
      @mark_ore(row - 6, row)
      for _ in 0..2 { @act(:hire) }
    }

    above = row
  }
}

// Leads the air out under the lode and back over it, and then mines from the far end back.
fn Trial.work_the_lode(edit self) {
  @dig(down(intake, 51, roof) + down(upcast, 51, roof) + across(roof, intake, 13))
  @build(pillar, 51, :door)
  @build(13, roof, :pump)
  @dig(down(intake, roof, floor) + across(floor, intake, 13) + down(13, roof, floor))
  @build(pillar, roof, :door)
  for column in [17, 21, 25] {
    @dig(across(roof, column - 4, column))
    @act(:clear(cell_at(column - 4, roof)))
    @build(column, roof, :pump)
    @dig(across(floor, column - 4, column) + down(column, roof, floor))
    @build(column - 4, roof + 1, :door)
  }

  for first in [26, 22, 18] {
    cells = [0, 1, 2].flat_map(offset => down(first + offset, roof + 1, floor - 1))
    @dig(cells.filter(cell => @game.ore.unmined[cell] > 0))
  }
}

test "a careful manager wins, and saving every day makes no difference" {
  set_time_limit(300s)
  var manager = Trial.new(Game.new(1), reload_every: ticks_per_day)
  manager.sink_shafts()
  manager.work_the_lode()
  while manager.game.ending is none { manager.pass_an_hour() }
  expect manager.game.ending == :won and manager.game.crews_lost == 0
}
