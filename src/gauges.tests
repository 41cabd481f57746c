import ./grid { Direction, cell_at, neighbor }
import ./mishaps { Mishap }
import ./play { tick_at }
import ./player { Player, at_the_sump, cell_line, down, right, unwrapped }
import ./sketch { gallery_game, gallery_mouth, game_in, game_of, shaft_at, tangled_mine }

test "two fans that blow against each other aren't said to have no way round" {
  line = inspect(game_of("v#v\n..."), cell_at(0, 1), :air)
  expect line.contains("air 100% fresh, fans opposed")
}

// Whether the air that a fan blows can get back to it through the cells that are allowed.
fn has_way_round(fan: Cell, facing: Direction, is_allowed: fn(Cell) -> Bool) -> Bool {
  outlet = neighbor(fan, facing) else return false
  if not is_allowed(outlet) { return false }
  var reached: List<Cell> = [outlet], done = 0
  while done < reached.size {
    for next in Direction.all.filter_map(direction => neighbor(reached[done], direction)) {
      if next == fan and done > 0 { return true }
      if next != fan and is_allowed(next) { reached.push_unique(next) }
    }

    done += 1
  }

  false
}

test "in any tunnels, the reason that a fan gives for moving no air is true" (
  bytes: [u8; 64],
  depth: u8,
) {
  // Beside the tangle, two shafts with a fan each meet at the bottom.
  var game = Game { ..game_in(tangled_mine(bytes)), generated_power: 600 }
  edit tunnels = game.mine.workings
  bottom = 2 + depth % 7
  tunnels.open_up(cell_at(11, bottom))
  for column in [10, 12] {
    for row in 1..=bottom { tunnels.open_up(cell_at(column, row)) }
    tunnels.fit(cell_at(column, 1), Fitting { kind: :fan, facing: each(:down, :up) })
  }

  dug = game.mine.workings
  for cell, tile in dug.tiles {
    some(Fitting { kind: :fan, facing, .. }) = tile.fitting else continue
    line = inspect(game, cell, :air)
    if has_way_round(cell, facing, at => dug.is_dug(at) and dug.active(at, :door) is none) {
      expect not line.contains("no way round")
    }

    if not has_way_round(cell, facing, at => dug.is_dug(at)) {
      expect not line.contains("fans opposed")
    }
  }
}

test "a fan in a dead end says why it moves no air" {
  var player = Player.new()
  expect player.press(down + "f").contains("fan on, 30 kW · air 100% fresh, no way round")
}

test "one key fits each machine, and the gauges show a shortage and who bears it" {
  var player = Player.new()
  screen = player.press(down + "f" + down + "d" + down + "h" + down + "p" + down + "p")
  expect ["F↓", "D▌", "H╗", "P↑", "Power 139 of 120 kW", "Hoists   80 kW  only 76%"].all(
    text => screen.contains(text)
  )
  expect player.press("o").contains("Pumps    29 kW  only 34%")
  expect player.press("p").contains("There's a pump here")
}

test "the gauges show what a power cut leaves" {
  var player = Player.new()
  player.app.game.mishaps.push(Mishap { trouble: :power_cut, start: 0, end: 100 })
  screen = player.press((down + "f").repeat(3))
  expect ["Power 130 of 72 kW CUT", "Fans     90 kW  only 80%", "Hoists   40 kW  stopped"].all(
    text => screen.contains(text)
  )
}

test "a roof fall shows whether it will be cleared, on the map and in the line under it" {
  var player = Player.of(gallery_game())
  player.app.cursor = gallery_mouth
  player.app.game.mine.workings.collapse(gallery_mouth)
  player.app.lens = each(Lens.all)
  for (keys, glyph, words) in [
    ("", "%!", "clearing is urgent"),
    ("x", "%%", "not marked, so nobody will clear it"),
    ("t", "%+", "marked for clearing"),
    ("u", "%!", "clearing is urgent"),
    ("e", "%%", "not marked, so nobody will clear it"),
  ] {
    screen = player.press(keys)
    expect screen.lines().any(line => line.starts_with(" 200 ") and line.contains(glyph))
    expect cell_line(screen) == "200 m · Roof fall · {words}"
  }
}

test "from 1%, the line under the map gives a roof fall's water, in every view" {
  (litres, water) = each((99, ""), (100, " · water 1%"), (6000, " · water 60%"))
  var player = at_the_sump(litres, has_fallen: true)
  expect cell_line(player.press("{each(1..=5)}"))
    == "100 m · Roof fall · not marked, so nobody will clear it{water}"
}

test "a part-worked cell of ore shows what's left, and the gauges and the report what it earned" {
  var player = Player.new()
  player.press(down.repeat(4) + right.repeat(3) + "tt")
  expect player.unpause_until(tick_at(2, "18:00")).contains("@1++◆◆")

  screen = player.press("x")
  expect screen.contains("@1◆◆◆◆")
  expect cell_line(screen) == "80 m · Copper vein · 150 kg, 11 h a tub · 16°C · seeps 1 L a tick"
  for gauge in ["Carts 0/2 busy, 0 tubs", "Copper $5.91/kg", "Yesterday -$558"] {
    expect screen.contains(gauge)
  }

  expect unwrapped(player.press("r"))
    .contains("Yesterday sales $900, wages $900, power $108, interest $450, other costs $0")
}

test "in the ore view, the line under the map gives a cart's time to the surface" {
  (keys, has_fallen, trip) = each(
    ("", false, "1 h 00 min by cart to the surface"),
    ("\r", false, "5 h 40 min by cart to the surface"),  // Enter switches the hoist off.
    ("", true, "no way out for carts"),
  )
  var player = Player.new()
  if has_fallen { player.app.game.mine.workings.collapse(shaft_at(20)) }
  screen = player.press(keys + down.repeat(4) + right.repeat(2) + "5")
  expect cell_line(screen) == "80 m · {trip} · 0 tubs"
}
