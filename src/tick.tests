// How a tick joins the parts. These tests run `Game.step`, and look only at what comes of it.
import ./actions
import ./air { Airflow }
import ./crew { Crew }
import ./game { Game }
import ./geology { Geology }
import ./grid { Cell, cell_at }
import ./hazards { Hazard }
import ./mine { Mine }
import ./mishaps { Mishap }
import ./ore { Ore }
import ./play { Playable, midnight_after }
import ./power { Priority, Speeds }
import ./sketch { game_of }

// A supply of power, and the speeds that it gives to a 30 kW fan, a 20 kW pump and a 40 kW hoist.
data Supply {
  generated: Int,
  is_cut: Bool = false,
  priority: Priority = :pumps_first,
  speeds: Speeds,
}

fn speeds(fans: Int, pumps: Int, hoists: Int) -> Speeds { Speeds { fans, pumps, hoists } }

const supplies = [
  Supply { generated: 90, speeds: speeds(100, 100, 100) },
  Supply { generated: 70, speeds: speeds(100, 100, 50) },
  Supply { generated: 80, priority: :hoists_first, speeds: speeds(100, 50, 100) },
  Supply { generated: 60, priority: :shared, speeds: speeds(100, 50, 50) },
  Supply { generated: 100, is_cut: true, speeds: speeds(100, 100, 25) },
  Supply { generated: 25, is_cut: true, speeds: speeds(50, 0, 0) },
]

// A hoist over a shaft, a fan beside it, and a pump in a sump that's sealed off from both.
fn powered_by(supply: Supply) -> Game {
  var game = game_of("H#v\n...\n.\n.\n.\n.\n#\n#\n#\nP")
  (game.generated_power, game.priority) = (supply.generated, supply.priority)
  if supply.is_cut {
    game.mishaps.push(Mishap { trouble: :power_cut, start: 0, end: 1000 })
  }

  game
}

test "a pump lifts only as much as its share of the power allows" {
  supply = each(supplies)
  var game = powered_by(supply)
  game.mine.water.seep(cell_at(0, 10), 5000)
  game.step()
  expect game.mine.water.pumped == 6 * supply.speeds.pumps
}

test "a power cut slows the machines from its first tick to its last" {
  var game = powered_by(Supply { ..supplies[0], priority: :hoists_first })
  game.mishaps.push(Mishap { trouble: :power_cut, start: 2, end: 4 })
  game.mine.water.seep(cell_at(0, 10), 5000)
  for pumped in [600, 600, 600, 1200] {
    game.step()
    expect game.mine.water.pumped == pumped
  }
}

test "a pump that's switched off lifts nothing and costs nothing, until it's switched on again" {
  sump = cell_at(0, 2)
  var game = game_of("#\nP")
  game.mine.water.seep(sump, 5000)
  _ = actions.carry_out(edit game, :switch(sump))
  game.run_to(midnight_after(1))
  expect game.mine.water.levels[sump] == 5000 and game.accounts.yesterday.power == 0

  _ = actions.carry_out(edit game, :switch(sump))
  game.step()
  expect game.mine.water.levels[sump] == 4400
}

test "a hoist lifts only as fast as its share of the power allows" {
  supply = each(supplies)
  var game = powered_by(supply)
  game.ore = Ore.survey(Geology.uniform(:vein))
  game.ore.fill_tub(cell_at(1, 6), 100, cell_at(0, 6))
  game.ore.add_cart(cell_at(0, 0))
  game.run_until(now => now.ore.sold > 0)

  // The cart is winched through the top cell, and hoisted through five, on each leg of its trip.
  ticks_per_cell = if supply.speeds.hoists == 0 { 8 } else { 100 / supply.speeds.hoists }
  expect game.tick == 2 * (8 + 5 * ticks_per_cell) + 2
}

test "a fan blows only as hard as its share of the power allows" {
  supply = each(supplies)
  var game = powered_by(supply), expected = copy game.mine.climate
  (tunnels, water) = (game.mine.workings, game.mine.water)
  for _ in 0..20 {
    game.step()
    expected.step(tunnels, water, Airflow.solve(tunnels, water, supply.speeds.fans), [])
  }

  expect game.mine.climate == expected
}

test "the bill is for the power that was used" {
  (generated, is_cut, kilowatts) = each((200, false, 90), (70, false, 70), (100, true, 60))
  var game = powered_by(Supply { ..supplies[0], generated, is_cut })
  game.run_to(midnight_after(1))
  expect game.accounts.yesterday.power == game.tick * kilowatts / 40
}

// A crew at a face, in conditions that get steadily worse in just one way.
fn worsening(hazard: Hazard) -> Game {
  var game = match hazard {
    :water => game_of(".\n.*")
    :bad_air => game_of(".\n".repeat(24) + ".*")
    :heat => game_of(".\n".repeat(58) + ".*")
  }

  face = game.mine.workings.tiles.find_where(tile => tile.mark is :normal) else panic("it's drawn")
  game.crews.push(Crew { name: "Pascoe", at: face - 1 })
  if hazard is :water {
    game.mishaps.push(Mishap { trouble: :inrush(face - 1), start: 0, end: 1000 })
  }

  game
}

test "a crew slows down as things get worse, stops on the tick that they're dangerous, and says why" {
  (hazard, words): (Hazard, Str) =
    each((:water, "deep water"), (:bad_air, "bad air"), (:heat, "heat"))
  var game = worsening(hazard), slowest = 100
  stand = game.crews[0].at
  while game.crews[0].at == stand {
    before = game.mine.workings.tiles[stand + 1].progress
    game.step()
    work = game.mine.workings.tiles[stand + 1].progress - before
    expect work == expected_work(game.mine, stand)
    if work > 0 { slowest = min(slowest, work) }
  }

  expect slowest < 80
    and game.news[0].text.starts_with("Pascoe's crew is withdrawing from {words} (")
}

// What a crew gets done in a tick in this cell, out of 100.
fn expected_work(mine: Mine, cell: Cell) -> Int {
  water = mine.water.levels[cell] / 100
  (air, degrees) = (mine.climate.percent_fresh(cell), mine.climate.degrees(cell))
  if water >= 40 or air < 50 or degrees >= 36 { return 0 }
  100 - max(water - 14, 0) - max(80 - air, 0) - 4 * max(degrees - 28, 0)
}

test "a roof fall takes five hours to clear, and then has the air of the tunnel that it was dug from" {
  var game = game_of(".\n".repeat(5) + ".%")
  (stand, fall) = (cell_at(0, 6), cell_at(1, 6))
  game.crews.push(Crew { name: "Pascoe", at: stand })
  expect game.run_until_open(fall) == 30
  expect game.mine.climate.percent_fresh(fall) == game.mine.climate.percent_fresh(stand) < 100
}

test "a crew that's caught by a flood at the foot of a shaft goes up that shaft" {
  var game = game_of("###.##########.\n".repeat(2) + ".".repeat(15))
  foot = cell_at(3, 3)
  game.crews.push(Crew { name: "Pascoe", at: foot })
  for column in 0..15 {
    game.mine.water.seep(cell_at(column, 3), if column < 3 { 10_000 } else { 6000 })
  }

  game.step()
  expect game.mine.water.is_flooded(foot) and game.mine.is_passable(foot + 1)
  game.run_ticks(2)
  expect game.crews[0].at == cell_at(3, 0)
}
