import ./geology { first_vein_column, first_vein_row }
import ./grid { cell_at }
import ./play { Playable }
import ./player { Player, down, message }
import ./sketch { junction }

test "a fan is bought once, and then turned toward each tunnel in turn" {
  var game = Game.new(1)
  expect game.act(:build(junction, :fan)).contains("It blows down")
  for facing in ["right", "up", "down"] {
    expect game.act(:build(junction, :fan)) == "The fan now blows {facing}."
  }

  expect game.accounts.cash == 31_000
}

test "a fitting can be switched, and sold for half its price" {
  var game = Game.new(1)
  game.act(:build(junction, :door))
  expect game.act(:switch(junction)) == "The door is open."
  expect game.act(:build(junction, :pump)).starts_with("There's a door here")
  expect game.act(:clear(junction)) == "Sold the door for $250."
  expect game.mine == Game.new(1).mine and game.accounts.cash == 34_750
}

test "a fitting needs a tunnel" {
  var game = Game.new(1)
  expect game.act(:build(cell_at(0, 9), :hoist)) == "A hoist has to go in an open tunnel."
  expect game.act(:build(cell_at(0, 0), :fan)) == "A fan has to go underground."
  expect game.act(:build(cell_at(0, 0), :hoist)).starts_with("Fitted a hoist")
}

test "a whole vein can be marked at once" {
  var game = Game.new(1)
  expect game.act(:mark_vein(cell_at(first_vein_column, first_vein_row)))
    == "Marked 16 cells of ore."
}

test "the bunkhouse holds nine crews, and one that's cut off can't be paid off" {
  var game = Game.new(1)
  for _ in 0..7 { game.act(:hire) }
  expect game.act(:hire) == "The bunkhouse is full."
  game.crews[8].at = junction
  game.mine.water.seep(junction - grid.width, 7500)
  expect game.crews_now()[8].duty == :cut_off
  expect game.act(:dismiss(none)) == "Paid off Tanaka's crew."
}

test "whether a crew can be paid off goes by what it says now" {
  face = cell_at(first_vein_column, first_vein_row)
  var game = Game.new(1)
  game.act(:dismiss(none))
  game.act(:mark(face, :normal))
  expect game.act(:dismiss(none))
    == "Only a crew that's idle, resting or standing by can be paid off."
  game.step()
  game.act(:clear(face))
  expect game.act(:dismiss(none)) == "Paid off Pascoe's crew."
}

test "a crew in danger can't be paid off, whether or not it has a way out" {
  var game = Game.new(1)
  for edit crew in game.crews { crew.at = junction }
  game.mine.water.seep(junction, 4000)
  game.mine.water.seep(junction - grid.width, each(0, 7500))
  expect game.act(:dismiss(none))
    == "Only a crew that's idle, resting or standing by can be paid off."
}

test "a cart is paid for, and the power house holds 600 kW" {
  var game = Game { ..Game.new(1), generated_power: 540 }
  expect game.act(:buy_cart) == "Bought a cart for $1,500. You have 3."
  expect game.act(:buy_generator).ends_with("You have 600 kW.")
  expect game.act(:buy_generator) == "The power house is full."
  expect game.accounts.cash == 35_000 - 1500 - 14_000
}

test "no action is taken once the campaign is over" (action: Action) {
  var game = Game { ..Game.new(1), ending: :won }
  expect game.act(action) == "The campaign is over."
}

test "what you can't afford is refused" {
  var game = Game.new(1)
  for _ in 0..2 { game.act(:buy_generator) }
  expect game.act(:buy_generator) == "That takes $14,000, and you have $7,000."
  expect game.power_supply() == 240
}

test "an action that's refused changes nothing" (attempts: List<Action>) {
  var game = Game.new(1)
  for action in attempts {
    before = game
    _ = carry_out(edit game, action) catch _ {
      expect game == before
      ""
    }
  }
}

test "an order is refused if there's no crew to take it" {
  var game = Game { ..Game.new(1), crews: [] }
  expect game.act(each(:instruct(0, :free), :dismiss(0))) == "There's no such crew."
  expect game.act(each(:call_up_all, :free_all)) == "You have no crews."
}

test "b borrows $10,000 at a time, up to the bank's limit" {
  var player = Player.new()
  expect message(player.press("b")) == "Borrowed $10,000."
  expect player.press("b".repeat(9)).lines()[0].contains("Cash $135,000  Loan $250,000")
  expect message(player.press("b")) == "The bank won't lend you more than $250,000."
}

test "o goes round the three ways to share a shortage" {
  var player = Player.new()
  for priority in ["hoists first", "shared evenly", "pumps first"] {
    expect message(player.press("o")) == "When power is short: {priority}."
  }
}

test "Enter needs a fitting to switch" {
  var player = Player.new()
  expect message(player.press(down + "\r")) == "There's nothing here to switch."
}
