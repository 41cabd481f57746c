// The guide, the keys and the report. The other two pages are in alarms.tests and endings.tests.
import ./grid { cell_at }
import ./player { Player, unwrapped }

test "a new campaign opens with the guide, and both it and the keys fit the screen" {
  var player = Player { ..Player.new(), app: App.new(Game.new(1)) }
  guide = player.press("")
  expect guide.contains("Your aunt") and guide.contains("to the mine")
  expect guide.contains("Tab chooses a crew") and guide.contains("w frees it.")
  keys = player.press("?")
  expect ["post the chosen crew", "call it up", "free it"].all(text => keys.contains(text))
  expect keys.contains("F           fill in a tunnel or a roof fall for $2,000")
  expect keys.contains("k  g        buy a cart for $1,500, or 60 kW for $14,000, up to 600 kW")
  expect keys.contains("Arrows") and keys.contains("to the mine")
  expect not player.press("\r").contains("Arrows")
}

test "the report accounts for the copper and the water, and the clock waits for it" {
  var player = Player.new()
  player.app.game.mine.water.seep(cell_at(9, 5), 40)
  player.press(" ")
  player.wait_beats(10)
  screen = player.press("r")
  expect screen.contains("40 L came in = 40 standing + 0 pumped out")
    and screen.contains("0 in tubs")
  player.wait_beats(10)
  expect player.app.game.tick == 10
}

test "the report puts each litre and kilogram in its own place" {
  var player = Player.new()
  edit campaign = player.app.game
  campaign.mine.water.seep(cell_at(9, 5), 70)
  campaign.mine.water.pump(cell_at(9, 5), 20)
  for kilograms in [1, 2, 4] {
    campaign.ore.fill_tub(cell_at(12, 4), kilograms, game.shaft_head)
  }

  for cart in 0..2 { campaign.ore.load(cart) }
  campaign.ore.sell(0)
  total = campaign.ore.surveyed

  report = unwrapped(player.press("r"))
  expect report.contains("70 L came in = 50 standing + 20 pumped out")
  expect report.contains(
    "{total.with_commas()} kg surveyed = {(total - 7).with_commas()} in the rock + 4 in tubs + 2 on"
  )
  expect report.contains("carts + 1 sold")
}
