// When F is refused, and when it isn't, in the sequence of its reasons. What it does once it's
// allowed is in filling.tests.
import ./actions
import ./crew { Crew }
import ./crew_words { explain }
import ./game { Game, shaft_head }
import ./geology { Rock, shaft_column }
import ./grid { Cell, cell_at, width }
import ./mine { Mine }
import ./play { Playable }
import ./player { at_the_sump, digging_the_vein }
import ./referee {
  Command, Move, Referee, can_enter, give_command, is_vacant, make_move, played_cells,
  reaches_surface, sides, tangled_game,
}
import ./sketch { foot, junction, place, shaft_at }
import ./workings { Kind, Tile }

// Why this cell can't be filled. Trying has to change nothing.
fn Game.refusal(self, cell: Cell) -> Text {
  var tried = copy self
  reason = tried.act(:fill(cell))
  expect tried == self
  reason
}

// No tunnel, a fitting, a crew, a cart or a tub

test "a tunnel is filled for $2,000, but not the surface or solid rock" {
  var game = Game.new(1)
  expect game.act(:fill(foot)) == "Filled in the tunnel at 100 m for $2,000."
  expect game.mine.workings.tiles[foot] == Tile { ground: :solid, mark: :unmarked }

  soil = shaft_head + width + 1
  game.act(:mark(soil, :normal))
  expect game.refusal(each(foot, shaft_head, shaft_head + 1, soil))
    == "There's no tunnel here to fill."
  expect game.mine.workings.is_marked(soil) and game.accounts.cash == 33_000
}

test "a fitting has to be sold first, and is named" {
  var game = Game.new(1)
  kind = each(Kind.all)
  game.act(:build(junction + 1, kind))
  if each(false, true) { game.act(:switch(junction + 1)) }
  expect game.refusal(junction + 1) == "There's a {kind.name} here. Sell it first with x."
}

test "no crew, cart or tub is buried, and cash is the last reason that's given" {
  var game = Game.new(1)
  if each(false, true) { game.accounts.charge(35_000) }
  game.ore.fill_tub(junction + 3, 150, foot)
  expect game.refusal(foot) == "There's a tub of ore here. A cart has to fetch it first."

  var fallen = copy game
  fallen.mine.workings.collapse(foot)
  expect fallen.refusal(foot) == game.refusal(foot)

  game.ore.add_cart(foot)
  expect game.refusal(foot) == "There's a cart here. It has to leave first."
  game.crews[1].at = foot
  expect game.refusal(foot) == "Okafor's crew is here. It has to leave first."
}

// Water with nowhere to go

test "a sump of 1,000 L can't be filled until it's pumped out, since its water could only go up" {
  var game = Game.new(1)
  game.mine.water.seep(foot, each(1000, 10_000))
  var poor = copy game
  poor.accounts.charge(35_000)
  expect game.refusal(foot) == "The water here has nowhere to go. Pump it out first."
  expect poor.refusal(foot) == game.refusal(foot)

  game.act(:build(junction, :pump))
  game.run_to(17)
  expect game.act(:fill(foot)).starts_with("Filled")
}

test "water with nowhere to go is given as the reason before a crew that would be shut in" {
  var game = Game.new(1)
  for cell in [junction, junction + 1, junction + 2, foot] { game.mine.water.seep(cell, 10_000) }
  game.crews[0].at = junction + 2
  expect game.refusal(junction) == "The water here has nowhere to go. Pump it out first."
}

test "a refused F bails nothing out, and asks for a pump only where a hose can reach" {
  (litres, has_fallen, cash, reason) = each(
    (1000, false, 35_000, "The water here has nowhere to go. Pump it out first."),
    (6000, true, 35_000, "The water here has nowhere to go, and no hose reaches into a roof fall."),
    (999, false, 1999, "That takes $2,000, and you have $1,999."),
  )
  var player = at_the_sump(litres, has_fallen)
  player.app.game.accounts.charge(35_000 - cash)
  before = player.app.game
  expect player.press("F").contains(reason) and player.app.game == before
}

test "in any tunnels, F minds only 1,000 L or more, and asks for a pump only where one fits" (
  bytes: [u8; 64],
  depths: [u8; 64],
) {
  var game = Game { ..tangled_game(bytes, [0; 8], [0; 3], :slate), crews: [] }
  cells = List.filled_by(64, at => place(u8(at))).filter(cell => game.mine.workings.is_dug(cell))
  for at, cell in cells { game.mine.water.seep(cell, Int(depths[at]) * 50) }
  for cell in cells {
    var tried = copy game
    answer = tried.act(:fill(cell))
    if not answer.starts_with("The water here") { continue }
    expect game.mine.water.levels[cell] >= 1000 and tried == game
    has_room_for_pump = (actions.carry_out(edit tried, :build(cell, :pump)).size > 0) catch _ {
      false
    }

    expect answer.ends_with("Pump it out first.") == has_room_for_pump
  }
}

// A crew that would be shut in

test "F won't take a crew's last way out, with or without the cash" {
  var player = digging_the_vein()
  player.app.game.accounts.charge(each(0, 35_000))
  before = player.app.game
  expect player.press_at(shaft_at(20), "F").contains("That would shut in Pascoe's crew.")
  expect player.app.game == before
}

test "F fills the shaft below a crew, or above it if there's a second one" {
  var player = digging_the_vein()
  expect player.press_at(shaft_at(100), "F").contains("Filled in the tunnel at 100 m")
  for meters in [20, 40, 60] { player.app.game.mine.workings.open_up(shaft_at(meters) + 2) }
  expect player.press_at(shaft_at(20), "F").contains("Filled in the tunnel at 20 m")
}

test "F won't take the last tunnel to a crew that's behind a fall" {
  var player = digging_the_vein()
  player.app.game.mine.workings.collapse(shaft_at(20))
  before = player.app.game
  expect player.press_at(shaft_at(each(20, 40)), "F").contains("That would shut in Pascoe's crew.")
  expect player.app.game == before and before.mine.workings.tiles[shaft_at(20)].mark is :urgent
}

test "F is refused if the water that it pushes aside would flood a crew's last way out" {
  // The pocket is off the shaft, and its water goes into the shaft at 40 m.
  (litres, answer) = each(
    (7499, "Filled in the tunnel at 40 m for $2,000."),
    (7500, "That would shut in Okafor's crew."),
  )
  pocket = shaft_head + 2 * width - 1
  var game = Game.new(1)
  game.mine.workings.open_up(pocket)
  game.mine.water.seep(pocket, litres)
  game.act(:hire)
  for at in [1, 2] { game.crews[at].at = junction }
  expect game.act(:fill(pocket)) == answer
}

test "a crew that still has a tunnel to the surface blames what blocks that" {
  var game = Game.new(1)
  game.crews[0].at = junction
  for row in 1..=4 { game.mine.workings.open_up(cell_at(shaft_column + 2, row)) }
  if each(false, true) {
    game.mine.workings.collapse(junction + 1)
    game.act(:clear(junction + 1))
  } else {
    game.mine.water.seep(junction + 1, 7500)
  }

  expect game.refusal(junction - width) == "That would shut in Pascoe's crew."
  game.mine.workings.collapse(junction - width)
  expect game.act(:fill(junction - width)).starts_with("Filled")
  expect explain(game.crews_now()[0], game.mine)
    == "is cut off: water or a fall blocks every way out"
}

// 2 if the crew can walk out, 1 if it only has a tunnel that's flooded or fallen, and 0 if it's
// walled in.
fn prospects(mine: Mine, crew: Crew) -> Int {
  if reaches_surface(crew.at, cell => can_enter(mine, cell)) { return 2 }
  if reaches_surface(crew.at, cell => mine.workings.tiles[cell].ground is not :solid) {
    1
  } else {
    0
  }
}

// The first crew that would be worse off if the cell were filled regardless of crews and cash.
fn first_victim(game: Game, cell: Cell) -> Text? {
  var heedless = Game { ..game, crews: [] }
  heedless.accounts.refund(2000)
  _ = actions.carry_out(edit heedless, :fill(cell)) catch _ { return none }
  game.crews.first_where(crew => prospects(heedless.mine, crew) < prospects(game.mine, crew))?.name
}

test "in any tunnels, F is refused for a crew's sake just when it would shut that crew in" (
  bytes: [u8; 64],
  floods: [u8; 8],
  starts: [u8; 3],
  is_poor: Bool,
) {
  var game = tangled_game(bytes, floods, starts, :slate)
  if is_poor { game.accounts.charge(game.accounts.cash) }
  for number in 0..64 {
    cell = place(u8(number))
    if game.crews.any(crew => crew.at == cell) { continue }
    var tried = copy game, deserted = Game { ..game, crews: [] }
    answer = tried.act(:fill(cell))
    if first_victim(game, cell) is some(name) {
      expect answer == "That would shut in {name}'s crew." and tried == game
    } else {
      expect answer == deserted.act(:fill(cell))
    }
  }
}

// Too little cash

test "once its door is sold, a cell can be filled if there's the cash" {
  var game = Game.new(1)
  game.act(:build(junction + 1, :door))
  game.act(:clear(junction + 1))

  var poor = copy game
  poor.accounts.charge(poor.accounts.cash - 1999)
  expect poor.refusal(junction + 1) == "That takes $2,000, and you have $1,999."
  poor.accounts.refund(1)
  expect poor.act(:fill(junction + 1)).starts_with("Filled") and poor.accounts.cash == 0

  expect game.act(:fill(junction + 1)) == "Filled in the tunnel at 80 m for $2,000."
  expect game.accounts.cash == 32_750
}

test "no water moves if there's too little cash" {
  var game = Game.new(1)
  game.mine.water.seep(junction, 500)
  game.accounts.charge(35_000)
  expect game.refusal(junction) == "That takes $2,000, and you have $0."
}

// All of them at once, under the referee

// A refusal changes nothing. Otherwise the cell is rock, and nothing is left inside any rock.
fn try_filling(edit game: Game, cell: Cell) {
  before = game
  _ = actions.carry_out(edit game, :fill(cell)) catch _ {
    expect game == before
    expect not is_vacant(game, cell)
      or game.ore.tubs_at(cell) > 0
      or game.mine.water.levels[cell] >= 1000
      or first_victim(game, cell) is not none
    return
  }

  tiles = game.mine.workings.tiles
  expect tiles[cell].ground is :solid and game.accounts.cash == before.accounts.cash - 2000
  expect game.mine.water.levels[cell] == 0
  bailed = game.mine.water.pumped - before.mine.water.pumped
  expect 0 <= bailed <= min(before.mine.water.levels[cell], 999)
  expect game.mine.water.levels.sum() + bailed == before.mine.water.levels.sum()
  places = game.crews.map(crew => crew.at)
    + game.ore.carts.map(cart => cart.at)
    + game.ore.tubs.map(tub => tub.at)
  expect places.all(at => tiles[at].ground is not :solid)
}

test "in any tunnels, filling cells and digging them again keeps the rules" (
  bytes: [u8; 64],
  floods: [u8; 8],
  starts: [u8; 3],
  rock: Rock,
  moves: [(Move, Command, u8, u8); 10],
) {
  set_time_limit(120s)
  var game = tangled_game(bytes, floods, starts, rock), referee = Referee {}
  game.accounts.refund(200_000)
  for (move, command, number, wait) in moves {
    make_move(edit game, move)
    give_command(edit game, command)

    // Besides any cell, it tries those where there's most to go wrong.
    var targets = sides(game.crews.first()?.at else place(number)).filter(cell => cell >= width)
    for mishap in game.mishaps {
      if mishap.trouble is :inrush(cell) | :gas(cell) { targets.push(cell) }
    }

    targets += game.ore.tubs.map(tub => tub.at).filter(cell => cell >= width)
    target = targets[number % targets.size]
    try_filling(edit game, place(number))
    try_filling(edit game, target)
    if wait % 2 == 0 and target < played_cells - width { game.mine.workings.mark(target, :normal) }
    referee.watch(edit game, wait % 40)
  }
}
