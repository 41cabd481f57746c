import ./calendar { ticks_per_day }
import ./geology { first_vein_column, first_vein_row }
import ./play { Playable, midnight_after, tick_at }
import ./sketch

fn Game.has_heard(self, text: Str) -> Bool { @news.any(news => news.text.contains(text)) }

test "a marked cell of ore is dug, hauled and sold" {
  var game = Game.new(1)
  face = cell_at(first_vein_column, first_vein_row)
  game.mine.workings.mark(face, :normal)
  game.run_ticks(3 * ticks_per_day)
  expect game.mine.workings.is_open(face) and game.ore.sold == 600
  expect game.traffic[cell_at(shaft_column, 2)] > 0
  expect game.crews.all(each => each.duty == :idle(:nothing_marked))
}

test "one shaft can't give enough air to work out the first vein" {
  var game = Game.new(1)
  for cell in 0..8 * grid.width {
    if game.ore.unmined[cell] > 0 { game.mine.workings.mark(cell, :normal) }
  }

  game.run_ticks(20 * ticks_per_day)
  expect 2000 < game.ore.sold < 8000
  expect game.crews.all(each => each.explain(game.mine).contains("bad air"))
}

test "a mine that's left idle is foreclosed, with warning, and then nothing more happens" {
  var game = Game.new(1)
  game.run_ticks(40 * ticks_per_day)
  expect game.ending == :foreclosed and game.has_heard("will foreclose in 1 day.")
  ended = game
  game.step()
  expect game == ended
}

test "the lease runs out after the last day" {
  var game = Game { ..Game.new(1), tick: tick_at(last_day, "23:40") }
  game.step()
  expect game.ending is none
  game.step()
  expect game.ending == :out_of_time
}

test "winning takes all the copper, no debt and no overdraft" {
  (sold, debt, cash, is_won) = each(
    (200_000, 0, 0, true),
    (199_999, 0, 0, false),
    (200_000, 10_000, 0, false),
    (200_000, 0, -1, false),
  )

  var game = sketch.game_with_books(sold, debt, cash)
  game.step()
  expect game.ending == if is_won { :won } else { none }
}

test "on any day, the books as they stand decide a win, and only a winner is spared the bills" (
  day: u8,
  cash: i16,
) {
  (sold, debt, is_last_tick) = (each(199_999, 200_000), each(0, 10_000), each(false, true))
  var game = sketch.game_with_books(sold, debt, cash / 16)
  game.tick = tick_at(Int(day) % last_day + 1, if is_last_tick { "23:50" } else { "23:40" })
  game.step()
  is_won = sold == 200_000 and debt == 0 and cash / 16 >= 0
  bills = if is_last_tick and not is_won { 901 + debt * 3 / 1000 } else { 0 }
  expect (game.ending == :won) == is_won and game.accounts.cash == cash / 16 - bills
}

test "the copper that's sold on the stroke of midnight counts toward a win" {
  var game = Game { ..sketch.game_with_books(199_999, 0, 0), tick: tick_at(last_day, "23:50") }
  game.ore.fill_tub(cell_at(first_vein_column, first_vein_row), 1, shaft_head)
  game.ore.load(0)
  game.step()
  expect game.ending == :won and game.accounts.cash == 6
}

test "the bank forecloses at the seventh midnight in overdraft" {
  var game = Game.new(1)
  game.accounts.charge(40_000)
  game.run_ticks(8 * ticks_per_day)
  expect game.ending == :foreclosed and game.tick == midnight_after(7)
}

test "each crew is paid at midnight, and the day's traffic fades" {
  var game = Game.new(1)
  game.crews.push(Crew { name: "Rojas", at: shaft_head })
  game.traffic[shaft_head] = 800
  game.run_ticks(ticks_per_day)
  expect game.accounts.yesterday.wages == 3 * 450 and game.traffic[shaft_head] == 400
}

test "the end of the lease raises the alarm ahead of time" {
  days = each(30, 10, 1)
  var game = Game { ..Game.new(1), tick: tick_at(last_day - days, "23:50") }
  game.step()
  expect game.news.any(
    news => news.is_alarm and news.text.starts_with("The lease ends in {days} day")
  )
}

test "the goal can't be met without the lode" (seed: Int) {
  game = Game.new(seed)
  above_lode = game.ore.unmined[..50 * grid.width].sum()
  expect above_lode < copper_goal < game.ore.surveyed - 50_000
}
