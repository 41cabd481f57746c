// The crew that Tab chooses, and the trouble that `a` goes to.
import ./grid { cell_at }
import ./play { tick_at }
import ./player { Player, cell_line, digging_the_vein, down, escape, left, message, shift_down, up }
import ./sketch { shaft_at }

test "Tab asks the second of two crews that share a cell" {
  var player = Player.new()
  expect player.press(down + "\t").contains("Pascoe's crew has stopped")
  expect player.press("\t").contains("Okafor's crew has stopped")
}

test "wherever the crews stand or move, Tab asks each of them once before any twice" (
  places: [[u8; 5]; 5],
) {
  var player = Player.new(), asked = Set<Text>()
  player.press("ccc")
  for columns in places {
    for index, edit crew in player.app.game.crews { crew.at = cell_at(columns[index] % 3, 0) }
    screen = player.press("\t")
    crew = player.app.game.crews.first_where(crew => screen.contains("{crew.name}'s crew has"))
      else panic("no crew answered")
    expect crew.at == player.app.cursor
    asked.add(crew.name)
  }

  expect asked.size == 5
}

test "Tab chooses a crew until Esc with no pen down, wherever the cursor goes" {
  var player = Player.new()
  expect not player.press("").contains(">1")
  expect player.press("\t" + shift_down).contains(">1 Pascoe")
  screen = player.press("\t")
  expect screen.contains(" 1 Pascoe") and screen.contains(">2 Okafor")
  expect player.press("t" + escape).contains(">2 Okafor") and player.app.pen is none
  expect player.press(escape).contains(" 2 Okafor") and player.app.chosen_crew() is none
}

test "C pays off the chosen crew, and a new one of that name isn't chosen" {
  var player = Player.new()
  expect player.press("\tC").contains("Paid off Pascoe's crew.")
  expect player.app.chosen_crew() is none
  expect player.press("c").contains(" 2 Pascoe") and player.app.chosen_crew() is none
  expect player.press("C").contains("Paid off Pascoe's crew.")
}

test "C refuses a chosen crew that's at work, though another is idle" {
  var player = Player.new()
  player.app.game.mine.workings.mark(cell_at(14, 1), :normal)
  expect player.press("\tC").contains("can be paid off") and player.app.game.crews.size == 2
  expect player.press("\tC").contains("Paid off Okafor's crew.")
}

test "when a crew is lost, the choice ends if it was that one, and otherwise stays with its crew" {
  var player = Player.new()
  tabs = each(1, 2)
  player.press("c" + "\t".repeat(tabs))
  edit campaign = player.app.game
  pocket = cell_at(0, 2)
  campaign.mine.workings.open_up(pocket)
  campaign.mine.water.seep(pocket, 5000)
  campaign.crews[0].at = pocket
  campaign.accounts.refund(100_000)
  while player.app.game.crews_lost == 0 {
    player.app.is_paused = false
    player.app.beat()
  }

  expect player.press("c").contains(" 3 Pascoe")
  expect player.app.chosen_crew() == if tabs == 1 { none } else { some(0) }
  expect player.press("\t").contains(if tabs == 1 { ">1 Okafor" } else { ">2 Rojas" })
}

test "after Esc, Tab's crew still answers but takes no order, and Tab goes on from it" {
  var player = Player.new()
  screen = player.press("c\t\t" + escape)
  for listed in [" 1 Pascoe", " 2 Okafor", " 3 Rojas"] { expect screen.contains(listed) }
  expect not screen.contains(">")
  expect message(screen) == "Okafor's crew has stopped: nothing is marked for digging."
  expect message(player.press("z")) == "Press Tab to choose a crew."
  expect player.press("\t").contains(">3 Rojas")
}

test "C pays off the last crew after Esc, and Tab starts again only if it paid off the chosen one" {
  (keys, paid_off, chosen) = each((escape, "Lahti", ">3 Rojas"), ("", "Okafor", ">1 Pascoe"))
  var player = Player.new()
  expect message(player.press("cc\t\t" + keys + "C")) == "Paid off {paid_off}'s crew."
  expect player.press("\t").contains(chosen)
}

test "after Esc, Tab goes on from the number that it had reached, even if that crew has gone" {
  var player = Player.new()
  expect message(player.press("c\t\t\t" + escape + "C")) == "Paid off Rojas's crew."
  expect player.press("\t").contains(">2 Okafor")
}

test "a lifts the pen and goes to the latest trouble, if there's been any" {
  var newcomer = Player.new()
  expect message(newcomer.press("a")) == "All is quiet."

  var player = digging_the_vein()
  player.app.game.mine.workings.collapse(shaft_at(20))
  player.unpause_until(tick_at(1, "08:10"))
  expect player.press(up.repeat(4) + left.repeat(3) + "e").contains("ERASING MARKS")
  expect player.app.cursor == shaft_head

  screen = player.press("a")
  expect not screen.contains("ERASING MARKS") and player.app.pen is none
  expect player.app.cursor == player.app.game.crews[0].at and cell_line(screen).starts_with("80 m")
  expect message(screen) == "Pascoe's crew is cut off: water or a fall blocks every way out."
}
