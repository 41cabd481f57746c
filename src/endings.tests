// How a campaign ends: by a win, by foreclosure or with the lease.
import ./calendar { ticks_per_day }
import ./game { Ending, Game, copper_goal, last_day, shaft_head }
import ./geology { first_vein_column, first_vein_row }
import ./grid { cell_at, width }
import ./play { Playable, midnight_after, tick_at }
import ./player { Player, unwrapped }
import ./sketch { game_with_books }

// Winning

test "winning takes all the copper, no debt and no overdraft" {
  (sold, debt, cash, is_won) = each(
    (200_000, 0, 0, true),
    (199_999, 0, 0, false),
    (200_000, 10_000, 0, false),
    (200_000, 0, -1, false),
  )

  var game = game_with_books(sold, debt, cash)
  game.step()
  expect game.ending == if is_won { :won } else { none }
}

test "on any day, the books as they stand decide a win, and only a winner is spared the bills" (
  day: u8,
  cash: i16,
) {
  (sold, debt, is_last_tick) = (each(199_999, 200_000), each(0, 10_000), each(false, true))
  var game = game_with_books(sold, debt, cash / 16)
  game.tick = tick_at(Int(day) % last_day + 1, if is_last_tick { "23:50" } else { "23:40" })
  game.step()
  is_won = sold == 200_000 and debt == 0 and cash / 16 >= 0
  bills = if is_last_tick and not is_won { 901 + debt * 3 / 1000 } else { 0 }
  expect (game.ending == :won) == is_won and game.accounts.cash == cash / 16 - bills
}

test "the copper that's sold on the stroke of midnight counts toward a win" {
  var game = Game { ..game_with_books(199_999, 0, 0), tick: tick_at(last_day, "23:50") }
  game.ore.fill_tub(cell_at(first_vein_column, first_vein_row), 1, shaft_head)
  game.ore.load(0)
  game.step()
  expect game.ending == :won and game.accounts.cash == 6
}

test "repaying the loan in the lease's last ten minutes wins, if the copper has been sold" {
  (sold, headline, cash) = each(
    (200_400, "The mine is yours, free and clear.", "$500"),
    (199_900, "The lease has run out.", "-$401"),
  )
  var player = Player.of(game_with_books(sold, 150_000, 150_500))
  player.app.game.tick = tick_at(180, "23:50")
  expect player.press("l".repeat(15)).contains("Day 180/180 23:50 PAUSED  Cash $500  Loan $0")
  screen = unwrapped(player.unpause_until(midnight_after(180)))
  expect screen.contains(headline) and screen.contains("You leave off with {cash}, and owe $0.")
}

test "the goal can't be met without the lode" (seed: Int) {
  game = Game.new(seed)
  above_lode = game.ore.unmined[..50 * width].sum()
  expect above_lode < copper_goal < game.ore.surveyed - 50_000
}

// Losing

test "a mine that's left idle is foreclosed, with warning, and then nothing more happens" {
  var game = Game.new(1)
  game.run_ticks(40 * ticks_per_day)
  expect game.ending == :foreclosed
  expect game.news.any(news => news.text.contains("will foreclose in 1 day."))
  ended = game
  game.step()
  expect game == ended
}

test "the bank forecloses at the seventh midnight in overdraft" {
  var game = Game.new(1)
  game.accounts.charge(40_000)
  game.run_ticks(8 * ticks_per_day)
  expect game.ending == :foreclosed and game.tick == midnight_after(7)
}

test "the end of the lease raises the alarm ahead of time" {
  days = each(30, 10, 1)
  var game = Game { ..Game.new(1), tick: tick_at(last_day - days, "23:50") }
  game.step()
  expect game.news.any(
    news => news.is_alarm and news.text.starts_with("The lease ends in {days} day")
  )
}

test "the lease runs out after the last day" {
  var game = Game { ..Game.new(1), tick: tick_at(last_day, "23:40") }
  game.step()
  expect game.ending is none
  game.step()
  expect game.ending == :out_of_time
}

// The ending's page

test "the ending is shown, and n starts another campaign only from there" {
  var player = Player.new()
  player.app.game.tick = tick_at(last_day, "23:50")
  player.press("n ")
  player.wait_beats(1)
  expect player.press("").contains("The lease has run out.")
  expect player.press("n").contains("Your aunt") and player.app.game == Game.new(2)
}

test "the ending doesn't say that everyone came up while a crew is trapped" {
  var player = Player.new()
  edit campaign = player.app.game
  pocket = cell_at(0, 2)
  campaign.mine.workings.open_up(pocket)
  campaign.mine.water.seep(pocket, 5000)
  (campaign.crews[0].at, campaign.tick) = (pocket, tick_at(last_day, "23:50"))
  player.press(" ")
  player.wait_beats(1)
  screen = player.press("")
  expect screen.contains("The lease has run out.") and not screen.contains("came up again")
}

test "every ending accounts for the crews that were lost, and those that have no way out" {
  var player = Player.new()
  (lost, shut_in) = (each(0..3), each(0..3))
  edit campaign = player.app.game
  (campaign.ending, campaign.crews_lost) = (each(Ending.all), lost)

  // The crews in the pocket are idle, digging or trapped. The others can walk up the shaft.
  pocket = cell_at(0, 2)
  campaign.mine.workings.open_up(pocket)
  campaign.mine.workings.mark(pocket + 1, each(:unmarked, :normal))
  campaign.mine.water.seep(pocket, each(0, 5000))
  for index, edit crew in campaign.crews {
    crew.at = if index < shut_in { pocket } else { cell_at(9, 4) }
  }

  player.app.page = :ending
  screen = player.press("")
  expect screen.contains("came up again") == (lost == 0 and shut_in == 0)
  expect screen.contains("plaque to the {lost} crew") == (lost > 0)
  expect screen.contains("no way out for {shut_in} crew") == (shut_in > 0)
}
