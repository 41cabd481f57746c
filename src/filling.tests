// Filling in tunnels, and what the mine does afterwards.
import ./calendar { ticks_per_day }
import ./crew { Crew }
import ./game { Game, shaft_head }
import ./gauges
import ./geology { shaft_column }
import ./grid { Cell, cell_at, width }
import ./mishaps { Mishap }
import ./orders { Order }
import ./play { Playable, midnight_after, reloaded }
import ./saves
import ./sketch { with_shaft_to }
import ./workings { Kind, Tile }

const junction = cell_at(shaft_column, 4)
const foot = cell_at(shaft_column, 5)

// Why this cell can't be filled. Trying has to change nothing.
fn Game.refusal(self, cell: Cell) -> Text {
  var tried = copy self
  reason = tried.act(:fill(cell))
  expect tried == self
  reason
}

test "a tunnel is filled for $2,000, but not the surface or solid rock" {
  var game = Game.new(1)
  expect game.act(:fill(foot)) == "Filled in the tunnel at 100 m for $2,000."
  expect game.mine.workings.tiles[foot] == Tile { ground: :solid, mark: :unmarked }

  soil = shaft_head + width + 1
  game.act(:mark(soil, :normal))
  expect game.refusal(each(foot, shaft_head, shaft_head + 1, soil))
    == "There's no tunnel here to fill."
  expect game.mine.workings.is_marked(soil) and game.accounts.cash == 33_000
}

test "filling counts with the day's other costs" {
  var game = Game.new(1)
  game.act(:fill(foot))
  game.run_to(midnight_after(1))
  expect game.accounts.yesterday.purchases == 2000
}

test "a filled cell is dug again with its rock's effort, whether or not the game is reloaded" {
  is_reloaded = each(false, true)
  var game = Game.new(1)
  game.act(:fill(foot))
  if is_reloaded { game = reloaded(game) }
  game.act(:mark(foot, :normal))
  game.run_to(4)
  expect game.crews[0].duty == :walking(foot)
  game.run_to(5)
  expect game.crews[0] == Crew { name: "Pascoe", at: junction, duty: :digging(foot) }
  game.run_to(30)
  if is_reloaded { game = reloaded(game) }
  expect game.run_until_open(foot) == 69
}

test "a fitting has to be sold first, and is named" {
  var game = Game.new(1)
  kind = each(Kind.all)
  game.act(:build(junction + 1, kind))
  if each(false, true) { game.act(:switch(junction + 1)) }
  expect game.refusal(junction + 1) == "There's a {kind.name} here. Sell it first with x."
}

test "once its door is sold, a cell can be filled if there's the cash" {
  var game = Game.new(1)
  game.act(:build(junction + 1, :door))
  game.act(:clear(junction + 1))

  var poor = copy game
  poor.accounts.charge(poor.accounts.cash - 1999)
  expect poor.refusal(junction + 1) == "That takes $2,000, and you have $1,999."
  poor.accounts.refund(1)
  expect poor.act(:fill(junction + 1)).starts_with("Filled") and poor.accounts.cash == 0

  expect game.act(:fill(junction + 1)) == "Filled in the tunnel at 80 m for $2,000."
  expect game.accounts.cash == 32_750
}

test "no crew, cart or tub is buried, and cash is the last reason that's given" {
  var game = Game.new(1)
  if each(false, true) { game.accounts.charge(35_000) }
  game.ore.fill_tub(junction + 3, 150, foot)
  expect game.refusal(foot) == "There's a tub of ore here. A cart has to fetch it first."

  var fallen = copy game
  fallen.mine.workings.collapse(foot)
  expect fallen.refusal(foot) == game.refusal(foot)

  game.ore.add_cart(foot)
  expect game.refusal(foot) == "There's a cart here. It has to leave first."
  game.crews[1].at = foot
  expect game.refusal(foot) == "Okafor's crew is here. It has to leave first."
}

test "no air passes a filled cell" {
  var game = Game.new(1)
  for row in 1..=4 { game.mine.workings.open_up(cell_at(shaft_column + 2, row)) }
  fan = cell_at(shaft_column + 2, 1)
  expect game.act(:build(fan, :fan)).contains("It blows down")
  expect gauges.inspect(game, fan, :air).contains("126 m³/s")

  game.act(:fill(junction + 1))
  game.step()
  airflow = game.mine.airflow(game.speeds())
  for row in 1..=4 {
    for column in [shaft_column, shaft_column + 2] {
      expect airflow.through(cell_at(column, row)) < 0.001
    }
  }

  expect gauges.inspect(game, fan, :air).contains("no way round")
}

test "no water passes a filled cell, or seeps in at it" {
  var open = with_shaft_to(20), filled = with_shaft_to(20)
  filled.act(:fill(cell_at(shaft_column, 16)))
  open.run_ticks(ticks_per_day)
  filled.run_ticks(ticks_per_day)
  expect open.mine.water.seeped == 6912 and filled.mine.water.seeped == 3888
  expect filled.mine.water.levels[cell_at(shaft_column, 15)] == 288
}

test "a rope and a hose stop above a filled cell" {
  var game = Game.new(1)
  (first, second) = (shaft_head + width, shaft_head + 2 * width)
  game.act(:build(first, :pump))
  game.act(:fill(second + width))
  expect game.mine.workings.hoses() == [[first, second]]
  ropes = game.mine.workings.ropes()
  expect ropes[shaft_head] and ropes[first] and ropes.count(has_rope => has_rope) == 2
}

test "a pump that's walled in still lifts its water to the surface" {
  var game = Game.new(1)
  game.mine.water.seep(foot, 600)
  game.act(:build(junction, :pump))
  expect game.act(:fill(junction - width)).starts_with("Filled")
  game.step()
  expect game.mine.water.pumped == 600
}

test "a filled roof fall is unmarked rock, with none of the work that was done on it" {
  var game = Game.new(1)
  game.mine.workings.collapse(foot)
  game.run_to(each(0, 20))
  expect game.act(:fill(foot)) == "Filled in the tunnel at 100 m for $2,000."
  expect game.mine.workings.tiles[foot] == Tile { ground: :solid, mark: :unmarked, progress: 0 }
  expect gauges.inspect(game, foot, :mine).starts_with("100 m · Slate")
  expect game.crews_now().map(crew => crew.explain(game.mine))
    == List.filled(2, "has stopped: nothing is marked for digging")
}

test "a spring or gas lets nothing in at a filled cell, until it's dug again" {
  var calm = Game.new(1)
  calm.act(:fill(foot))
  calm.act(:mark(foot, :normal))
  var troubled = copy calm
  troubled.mishaps.push(Mishap {
    trouble: each(:inrush(foot), :gas(foot)),
    start: 0,
    end: 2 * ticks_per_day,
  })

  calm.run_to(69)
  expect troubled.run_until_open(foot) == 69 and troubled.mine == calm.mine
  calm.step()
  troubled.step()
  expect troubled.mine != calm.mine
}

test "filling an abandoned cell of wet sandstone stops its leak, and loses none of its water" {
  var game = with_shaft_to(20)
  abandoned = cell_at(shaft_column + 1, 17)
  game.mine.workings.open_up(abandoned)
  game.run_to(10)
  before = game.mine.water
  expect game.mine.geology.rock(abandoned) is :aquifer and before.levels[abandoned] > 0

  expect game.act(:fill(abandoned)) == "Filled in the tunnel at 340 m for $2,000."
  expect game.mine.water.levels[abandoned] == 0
  expect game.mine.water.levels.sum() == before.levels.sum()
  game.run_ticks(ticks_per_day)
  expect game.mine.water.seeped == before.seeped + 6912
}

test "a sump of 1,000 L can't be filled until it's pumped out, since its water could only go up" {
  var game = Game.new(1)
  game.mine.water.seep(foot, each(1000, 10_000))
  var poor = copy game
  poor.accounts.charge(35_000)
  expect game.refusal(foot) == "The water here has nowhere to go. Pump it out first."
  expect poor.refusal(foot) == game.refusal(foot)

  game.act(:build(junction, :pump))
  game.run_to(17)
  expect game.act(:fill(foot)).starts_with("Filled")
}

test "no water moves if there's too little cash" {
  var game = Game.new(1)
  game.mine.water.seep(junction, 500)
  game.accounts.charge(35_000)
  expect game.refusal(junction) == "That takes $2,000, and you have $0."
}

test "ore that was worked out doesn't come back" {
  vein = junction + 3
  var worked = Game.new(1)
  worked.act(:mark(vein, :normal))
  worked.run_ticks(3 * ticks_per_day)
  expect worked.mine.workings.is_open(vein) and worked.ore.sold == 600

  var game = Game { ..Game.new(1), ore: worked.ore }
  game.mine.workings.open_up(vein)
  game.act(:fill(vein))
  expect gauges.inspect(game, vein, :mine)
    == "80 m · Worked-out rock · 11 h to dig · 16°C · seeps 1 L a tick"
  expect gauges.inspect(game, vein + 1, :mine).starts_with("80 m · Copper vein · 600 kg")
  expect game.act(:mark_vein(vein)) == "Put the cursor on ore to mark its whole vein."

  var beside = copy game
  beside.act(:mark_vein(vein + 1))
  expect not beside.mine.workings.is_marked(vein)

  game.act(:mark(vein, :normal))
  expect game.run_until_open(vein) == 70 and game.ore == worked.ore
}

test "a crew that an old save left walled in says so, raises one alarm and can dig itself out" {
  gate = shaft_head + 2 * width
  var game = Game.new(1)
  game.crews = [Crew { name: "Pascoe", at: junction, order: each(:free, :called_up) }]
  game.mine.workings.fill(gate)
  game = reloaded(game)
  expect game.act(:fill(foot)).starts_with("Filled")
  expect game.crews_now()[0].explain(game.mine) == "is cut off: every way out has been filled in"
  game.run_to(5)
  game.act(:mark(gate, :normal))
  game.run_until_open(gate)
  expect game.news.map(news => (news.tick, news.is_alarm, news.text))
    == [(1, true, "Pascoe's crew is cut off: every way out has been filled in.")]
  expect game.crews[0].emergency is none
}

test "a crew that still has a tunnel to the surface blames what blocks that" {
  var game = Game.new(1)
  game.crews[0].at = junction
  for row in 1..=4 { game.mine.workings.open_up(cell_at(shaft_column + 2, row)) }
  if each(false, true) {
    game.mine.workings.collapse(junction + 1)
    game.act(:clear(junction + 1))
  } else {
    game.mine.water.seep(junction + 1, 7500)
  }

  expect game.refusal(junction - width) == "That would shut in Pascoe's crew."
  game.mine.workings.collapse(junction - width)
  expect game.act(:fill(junction - width)).starts_with("Filled")
  expect game.crews_now()[0].explain(game.mine)
    == "is cut off: water or a fall blocks every way out"
}

test "F is refused if the water that it pushes aside would flood a crew's last way out" {
  // The pocket is off the shaft, and its water goes into the shaft at 40 m.
  (litres, answer) = each(
    (7499, "Filled in the tunnel at 40 m for $2,000."),
    (7500, "That would shut in Okafor's crew."),
  )
  pocket = shaft_head + 2 * width - 1
  var game = Game.new(1)
  game.mine.workings.open_up(pocket)
  game.mine.water.seep(pocket, litres)
  game.act(:hire)
  for at in [1, 2] { game.crews[at].at = junction }
  expect game.act(:fill(pocket)) == answer
}

test "water with nowhere to go is given as the reason before a crew that would be shut in" {
  var game = Game.new(1)
  for cell in [junction, junction + 1, junction + 2, foot] { game.mine.water.seep(cell, 10_000) }
  game.crews[0].at = junction + 2
  expect game.refusal(junction) == "The water here has nowhere to go. Pump it out first."
}
