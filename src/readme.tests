// Plays the first few minutes that README.md shows.
import ./app { App }
import ./game { Game }
import ./play { tick_at }
import ./player { Player, down, right }

const readme: [u8] = embed "../README.md"

fn expect_as_shown(screen: Str, text: Str) {
  expect screen.contains(text) and readme.contains(text)
}

test "the first few minutes go as README.md shows, wherever on day 3 the clock is paused" {
  var player = Player { ..Player.new(), app: App.new(Game.new(1)) }
  for (keys, text) in [
    ("\r", "Day 1/180 06:00 PAUSED  Cash $35,000  Loan $150,000  Sold 0.0/200 t"),
    (
      down.repeat(4) + right.repeat(3),
      "80 m · Copper vein · 600 kg, 11 h a tub · 16°C · seeps 1 L a tick",
    ),
    ("v", "Marked 16 cells of ore."),
    ("\t", "Pascoe's crew is walking to a face at 80 m."),
  ] {
    expect_as_shown(player.press(keys), text)
  }

  screen = player.press(right.repeat(2) + "t" + down.repeat(3) + "t")
  for line in screen.lines()[2..8] {
    map = line.char_list()[..49].map(symbol => "{symbol}").join("")
    expect readme.contains("{map}\n")
  }

  player.unpause_until(tick_at(3, each("00:00", "12:00", "23:50")))
  expect player.app.game.ore.sold > 0
  expect_as_shown(player.press("f"), "Fitted a fan for $4,000. It blows down, and f turns it.")
  air = player.press("2")
  expect_as_shown(air, "126 m³/s")
  expect air.contains("↑↑░░↓↓")
}
