import ./grid { cell_at }
import ./mishaps { Mishap }
import ./player {
  Player, at_the_sump, digging_the_vein, down, escape, right, shift_down, unwrapped, up,
}
import ./sketch { gallery_game, gallery_mouth, shaft_at }

test "the clock runs only while it isn't paused, at the chosen speed" {
  var player = Player.new()
  expect player.press("").contains("Day 1/180 06:00 PAUSED")
  player.wait_beats(5)
  expect player.app.game.tick == 0
  player.press(" ")
  player.wait_beats(6)
  expect player.press("").contains("07:00 >")
  player.press("++")
  player.wait_beats(2)
  expect player.press(" ").contains("08:00 PAUSED")
}

test "the pen marks each cell that the cursor passes, until it's lifted" {
  var player = Player.new()
  expect player.press(right + right + "t" + shift_down).contains("MARKING TUNNELS")
  player.press("t" + down)
  marked = List.filled_by(8, row => player.app.game.mine.workings.is_marked(cell_at(11, row)))
  expect marked == [false, true, true, true, false, true, false, false]  // Row 4 is a tunnel.
}

test "one key fits each machine, and the gauges show a shortage and who bears it" {
  var player = Player.new()
  screen = player.press(down + "f" + down + "d" + down + "h" + down + "p" + down + "p")
  expect ["F↓", "D▌", "H╗", "P↑", "Power 139 of 120 kW", "Hoists   80 kW  only 76%"].all(
    text => screen.contains(text)
  )
  expect player.press("o").contains("Pumps    29 kW  only 34%")
  expect player.press("p").contains("There's a pump here")
}

test "the gauges show what a power cut leaves" {
  var player = Player.new()
  player.app.game.mishaps.push(Mishap { trouble: :power_cut, start: 0, end: 100 })
  screen = player.press((down + "f").repeat(3))
  expect ["Power 130 of 72 kW CUT", "Fans     90 kW  only 80%", "Hoists   40 kW  stopped"].all(
    text => screen.contains(text)
  )
}

test "a fan in a dead end says why it moves no air" {
  var player = Player.new()
  expect player.press(down + "f").contains("fan on, 30 kW · air 100% fresh, no way round")
}

test "the digits switch views" {
  var player = Player.new()
  lens = each(Lens.all)
  expect player.press("{Int(lens) + 1}").contains(lens.legend) and player.app.lens == lens
}

test "Tab finds a crew, which says why it has stopped" {
  var player = Player.new()
  expect player.press(shift_down + "\t").contains("Pascoe's crew has stopped: nothing is marked")
}

test "while the clock is paused, what the crews say keeps up with each order" {
  var player = Player.new()
  var screen = player.press(down.repeat(4) + right.repeat(3) + "vc")
  expect not screen.contains("nothing is marked")
  expect screen.contains("1 Pascoe walking to 80 m") and screen.contains("3 Rojas  no free face")
  expect player.press("\t").contains("Pascoe's crew is walking to a face at 80 m.")
  expect player.press("r").contains("3 Rojas has stopped: other crews have every face")

  // With its first cell unmarked, no tunnel touches the rest of the vein.
  screen = player.press("\r" + down.repeat(4) + right.repeat(3) + "x")
  expect screen.contains("1 Pascoe can't reach marks") and player.app.game.tick == 0
}

test "no keys at any size make the view panic" (keys: List<u8>, columns: u8, rows: u8) {
  var player = Player.new()
  player.session.resize((columns, rows))
  choices = [down, right, shift_down, "\t", "\r"]
    + "atuevfFdphxcCmzZwWkgobl12345 +-?rsn".char_list().map(key => "{key}")
  for key in keys.first_items(40) {
    player.press(choices[key % choices.size])
    player.wait_beats(1)
  }
}

test "Tab asks the second of two crews that share a cell" {
  var player = Player.new()
  expect player.press(down + "\t").contains("Pascoe's crew has stopped")
  expect player.press("\t").contains("Okafor's crew has stopped")
}

test "wherever the crews stand or move, Tab asks each of them once before any twice" (
  places: [[u8; 5]; 5],
) {
  var player = Player.new(), asked = Set<Text>()
  player.press("ccc")
  for columns in places {
    for index, edit crew in player.app.game.crews { crew.at = cell_at(columns[index] % 3, 0) }
    screen = player.press("\t")
    crew = player.app.game.crews.first_where(crew => screen.contains("{crew.name}'s crew has"))
      else panic("no crew answered")
    expect crew.at == player.app.cursor
    asked.add(crew.name)
  }

  expect asked.size == 5
}

test "a roof fall shows whether it will be cleared, on the map and in the line under it" {
  var player = Player.of(gallery_game())
  player.app.cursor = gallery_mouth
  player.app.game.mine.workings.collapse(gallery_mouth)
  player.app.lens = each(Lens.all)
  for (keys, glyph, words) in [
    ("", "%!", "clearing is urgent"),
    ("x", "%%", "not marked, so nobody will clear it"),
    ("t", "%+", "marked for clearing"),
    ("u", "%!", "clearing is urgent"),
    ("e", "%%", "not marked, so nobody will clear it"),
  ] {
    lines = player.press(keys).lines()
    expect lines.any(line => line.starts_with(" 200 ") and line.contains(glyph))
    expect lines[20].trim() == "200 m · Roof fall · {words}"
  }
}

test "Tab chooses a crew until Esc with no pen down, wherever the cursor goes" {
  var player = Player.new()
  expect not player.press("").contains(">1")
  expect player.press("\t" + shift_down).contains(">1 Pascoe")
  screen = player.press("\t")
  expect screen.contains(" 1 Pascoe") and screen.contains(">2 Okafor")
  expect player.press("t" + escape).contains(">2 Okafor") and player.app.pen is none
  expect player.press(escape).contains(" 2 Okafor") and player.app.chosen_crew() is none
}

test "C pays off the chosen crew, and a new one of that name isn't chosen" {
  var player = Player.new()
  expect player.press("\tC").contains("Paid off Pascoe's crew.")
  expect player.app.chosen_crew() is none
  expect player.press("c").contains(" 2 Pascoe") and player.app.chosen_crew() is none
  expect player.press("C").contains("Paid off Pascoe's crew.")
}

test "C refuses a chosen crew that's at work, though another is idle" {
  var player = Player.new()
  player.app.game.mine.workings.mark(cell_at(14, 1), :normal)
  expect player.press("\tC").contains("can be paid off") and player.app.game.crews.size == 2
  expect player.press("\tC").contains("Paid off Okafor's crew.")
}

test "when a crew is lost, the choice ends if it was that one, and otherwise stays with its crew" {
  var player = Player.new()
  tabs = each(1, 2)
  player.press("c" + "\t".repeat(tabs))
  edit campaign = player.app.game
  pocket = cell_at(0, 2)
  campaign.mine.workings.open_up(pocket)
  campaign.mine.water.seep(pocket, 5000)
  campaign.crews[0].at = pocket
  campaign.accounts.refund(100_000)
  while player.app.game.crews_lost == 0 {
    player.app.is_paused = false
    player.app.beat()
  }

  expect player.press("c").contains(" 3 Pascoe")
  expect player.app.chosen_crew() == if tabs == 1 { none } else { some(0) }
  expect player.press("\t").contains(if tabs == 1 { ">1 Okafor" } else { ">2 Rojas" })
}

test "whatever work a crew has, the list, Tab and the report say just when it has no way out" {
  (distance, tubs, words) = each(
    (0, 0, "is digging at 80 m."),
    (2, 0, "is walking to a face at 80 m."),
    (0, 3, "has stopped: its tubs are full, and no cart has come."),
  )
  var player = digging_the_vein()
  player.press(each("", "\tm"))
  edit campaign = player.app.game
  for _ in 0..tubs {
    campaign.ore.fill_tub(shaft_at(80) + 4, 10, campaign.crews[0].at)
  }

  campaign.crews[0].at -= distance
  (has_fallen, is_flooded) = (each(false, true), each(false, true))
  if has_fallen { campaign.mine.workings.collapse(shaft_at(20)) }
  campaign.mine.workings.mark(shaft_at(20), :unmarked)
  if is_flooded { campaign.mine.water.seep(shaft_at(40), 7500) }

  is_cut_off = has_fallen or is_flooded
  screen = player.press("\t")
  expect screen.contains("Pascoe CUT OFF") == is_cut_off
  expect screen.contains("Pascoe's crew {words}")
  expect screen.contains("It has no way out.") == is_cut_off
  player.press(up)
  expect unwrapped(player.press("r")).contains("{words} It has no way out.") == is_cut_off
}

test "from 1%, the line under the map gives a roof fall's water, in every view" {
  (litres, water) = each((99, ""), (100, " · water 1%"), (6000, " · water 60%"))
  var player = at_the_sump(litres, has_fallen: true)
  expect player.press("{each(1..=5)}").lines()[20].trim()
    == "100 m · Roof fall · not marked, so nobody will clear it{water}"
}
