// Filling in tunnels, and what the mine does afterwards. For when F is refused, see
// filling_refusals.tests.
import ./calendar { ticks_per_day }
import ./crew { Crew }
import ./crew_words { explain }
import ./game { shaft_head }
import ./gauges
import ./geology { shaft_column }
import ./grid { cell_at, width }
import ./mishaps { Mishap }
import ./play { Playable, midnight_after, reloaded, tick_at }
import ./player { Player, at_the_sump, down, right, shift_down, up }
import ./sketch { foot, junction, shaft_at, with_shaft_to }

// Filling a cell

test "F fills the tunnel under the cursor while the clock is paused, and f still fits a fan" {
  var player = Player.new()
  screen = player.press(shift_down + "F")
  expect ["Filled in the tunnel at 100 m for $2,000.", "Cash $33,000", "100 m · Slate"].all(
    text => screen.contains(text)
  )
  expect player.press("F").contains("There's no tunnel here to fill.")
  expect player.press(up + "f").contains("Fitted a fan")
}

test "filling counts with the day's other costs" {
  var game = Game.new(1)
  game.act(:fill(foot))
  game.run_to(midnight_after(1))
  expect game.accounts.yesterday.purchases == 2000
}

test "a filled roof fall is unmarked rock, with none of the work that was done on it" {
  var game = Game.new(1)
  game.mine.workings.collapse(foot)
  game.run_to(each(0, 20))
  expect game.act(:fill(foot)) == "Filled in the tunnel at 100 m for $2,000."
  expect game.mine.workings.tiles[foot] == Tile { ground: :solid, mark: :unmarked, progress: 0 }
  expect gauges.inspect(game, foot, :mine).starts_with("100 m · Slate")
  expect game.crews_now().map(crew => explain(crew, game.mine))
    == List.filled(2, "has stopped: nothing is marked for digging")
}

test "filling an abandoned cell of wet sandstone stops its leak, and loses none of its water" {
  var game = with_shaft_to(20)
  abandoned = cell_at(shaft_column + 1, 17)
  game.mine.workings.open_up(abandoned)
  game.run_to(10)
  before = game.mine.water
  expect game.mine.geology.rock(abandoned) is :aquifer and before.levels[abandoned] > 0

  expect game.act(:fill(abandoned)) == "Filled in the tunnel at 340 m for $2,000."
  expect game.mine.water.levels[abandoned] == 0
  expect game.mine.water.levels.sum() == before.levels.sum()
  game.run_ticks(ticks_per_day)
  expect game.mine.water.seeped == before.seeped + 6912
}

test "F fills a sump that a pump can't quite empty" {
  var player = Player.new()
  player.press(down.repeat(3) + "p" + down + right.repeat(3) + "t" + right.repeat(3) + "t")
  player.unpause_until(tick_at(10, "06:00"))
  expect player.press("r").contains("2,586 L came in = 22 standing + 2,564 pumped out")
  player.press("\r")
  expect player.press_at(shaft_at(100), "F").contains("Filled in the tunnel at 100 m for $2,000.")
  expect player.press("r").contains("2,586 L came in = 21 standing + 2,565 pumped out")
}

test "F bails out 999 L at no extra cost, from a tunnel or a roof fall" {
  var player = at_the_sump(999, has_fallen: each(false, true))
  screen = player.press("F")
  expect screen.contains("Filled in the tunnel at 100 m for $2,000.")
  expect screen.contains("Cash $33,000")
  expect player.press("r").contains("999 L came in = 0 standing + 999 pumped out")
}

// While it stays filled

test "no air passes a filled cell" {
  var game = Game.new(1)
  for row in 1..=4 { game.mine.workings.open_up(cell_at(shaft_column + 2, row)) }
  fan = cell_at(shaft_column + 2, 1)
  expect game.act(:build(fan, :fan)).contains("It blows down")
  expect gauges.inspect(game, fan, :air).contains("126 m³/s")

  game.act(:fill(junction + 1))
  game.step()
  airflow = game.mine.airflow(game.speeds())
  for row in 1..=4 {
    for column in [shaft_column, shaft_column + 2] {
      expect airflow.through(cell_at(column, row)) < 0.001
    }
  }

  expect gauges.inspect(game, fan, :air).contains("no way round")
}

test "no water passes a filled cell, or seeps in at it" {
  var open = with_shaft_to(20), filled = with_shaft_to(20)
  filled.act(:fill(cell_at(shaft_column, 16)))
  open.run_ticks(ticks_per_day)
  filled.run_ticks(ticks_per_day)
  expect open.mine.water.seeped == 6912 and filled.mine.water.seeped == 3888
  expect filled.mine.water.levels[cell_at(shaft_column, 15)] == 288
}

test "a rope and a hose stop above a filled cell" {
  var game = Game.new(1)
  (first, second) = (shaft_head + width, shaft_head + 2 * width)
  game.act(:build(first, :pump))
  game.act(:fill(second + width))
  expect game.mine.workings.hoses() == [[first, second]]
  ropes = game.mine.workings.ropes()
  expect ropes[shaft_head] and ropes[first] and ropes.count(has_rope => has_rope) == 2
}

test "a pump that's walled in still lifts its water to the surface" {
  var game = Game.new(1)
  game.mine.water.seep(foot, 600)
  game.act(:build(junction, :pump))
  expect game.act(:fill(junction - width)).starts_with("Filled")
  game.step()
  expect game.mine.water.pumped == 600
}

test "a spring or gas lets nothing in at a filled cell, until it's dug again" {
  var calm = Game.new(1)
  calm.act(:fill(foot))
  calm.act(:mark(foot, :normal))
  var troubled = copy calm
  troubled.mishaps.push(Mishap {
    trouble: each(:inrush(foot), :gas(foot)),
    start: 0,
    end: 2 * ticks_per_day,
  })

  calm.run_to(69)
  expect troubled.run_until_open(foot) == 69 and troubled.mine == calm.mine
  calm.step()
  troubled.step()
  expect troubled.mine != calm.mine
}

test "a crew that an old save left walled in says so, raises one alarm and can dig itself out" {
  gate = shaft_head + 2 * width
  var game = Game.new(1)
  game.crews = [Crew { name: "Pascoe", at: junction, order: each(:free, :called_up) }]
  game.mine.workings.fill(gate)
  game = reloaded(game)
  expect game.act(:fill(foot)).starts_with("Filled")
  expect explain(game.crews_now()[0], game.mine) == "is cut off: every way out has been filled in"
  game.run_to(5)
  game.act(:mark(gate, :normal))
  game.run_until_open(gate)
  expect game.news.map(news => (news.tick, news.is_alarm, news.text))
    == [(1, true, "Pascoe's crew is cut off: every way out has been filled in.")]
  expect game.crews[0].emergency is none
}

// Digging it again

test "a filled cell is dug again with its rock's effort, whether or not the game is reloaded" {
  is_reloaded = each(false, true)
  var game = Game.new(1)
  game.act(:fill(foot))
  if is_reloaded { game = reloaded(game) }
  game.act(:mark(foot, :normal))
  game.run_to(4)
  expect game.crews[0].duty == :walking(foot)
  game.run_to(5)
  expect game.crews[0] == Crew { name: "Pascoe", at: junction, duty: :digging(foot) }
  game.run_to(30)
  if is_reloaded { game = reloaded(game) }
  expect game.run_until_open(foot) == 69
}

test "ore that was worked out doesn't come back" {
  vein = junction + 3
  var worked = Game.new(1)
  worked.act(:mark(vein, :normal))
  worked.run_ticks(3 * ticks_per_day)
  expect worked.mine.workings.is_open(vein) and worked.ore.sold == 600

  var game = Game { ..Game.new(1), ore: worked.ore }
  game.mine.workings.open_up(vein)
  game.act(:fill(vein))
  expect gauges.inspect(game, vein, :mine)
    == "80 m · Worked-out rock · 11 h to dig · 16°C · seeps 1 L a tick"
  expect gauges.inspect(game, vein + 1, :mine).starts_with("80 m · Copper vein · 600 kg")
  expect game.act(:mark_vein(vein)) == "Put the cursor on ore to mark its whole vein."

  var beside = copy game
  beside.act(:mark_vein(vein + 1))
  expect not beside.mine.workings.is_marked(vein)

  game.act(:mark(vein, :normal))
  expect game.run_until_open(vein) == 70 and game.ore == worked.ore
}
