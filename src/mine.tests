import ./calendar { ticks_per_day }
import ./geology { Rock }
import ./sketch { mine_of }
import ./workings { hose_rows }

// A shaft through wet rock, 20 rows deep, with `sump` at the bottom.
fn after_a_day(sump: Str, pump_percent: Int, rock: Rock = :aquifer) -> Mine {
  var mine = mine_of(".\n".repeat(19) + sump, rock)
  for _ in 0..ticks_per_day {
    mine.step(Speeds { fans: 100, pumps: pump_percent, hoists: 100 }, [])
  }

  mine
}

test "a wet shaft floods from the bottom, unless a pump has power" {
  sump = cell_at(0, 20)
  expect not after_a_day(".", 100).is_passable(sump)
  expect not after_a_day("P", 0).is_passable(sump)
  expect after_a_day("P", 100).water.percent_full(sump) < 5
  expect after_a_day("P", 10).water.pumped == ticks_per_day * pump_rate / 10
}

test "a pump in a shaft catches the water from above, and from as far down as its hose reaches" {
  expect after_a_day("P" + "\n.".repeat(hose_rows), 100, :vein).water.levels[cell_at(0, 28)] == 0
  beyond = after_a_day("P" + "\n.".repeat(hose_rows + 1), 100, :vein)
  expect beyond.water.levels[cell_at(0, 29)]
    == ticks_per_day * beyond.geology.seepage(cell_at(0, 29))
}

test "the inherited mine has one shaft, which leads to ore" (seed: Int) {
  mine = Mine.inherited(seed)
  expect List.filled_by(width, column => cell_at(column, 1)).count(cell => mine.is_passable(cell))
    == 1
  expect mine.is_passable(cell_at(first_vein_column - 1, first_vein_row))
  expect mine.geology.grade(cell_at(first_vein_column, first_vein_row)) > 0
}

test "water seeps into a roof fall as it does into a tunnel" {
  expect after_a_day("%", 100).water == after_a_day(".", 100).water
}
