import ./sketch

// A shaft through wet rock, 20 rows deep, with `sump` at the bottom.
fn after_a_day(sump: Str, pump_percent: Int) -> Mine {
  var mine = Mine {
    geology: Geology.uniform(:aquifer),
    workings: sketch.dig(".\n".repeat(19) + sump),
  }

  for _ in 0..144 {
    mine.step(Speeds { fans: 100, pumps: pump_percent, hoists: 100 }, [])
  }

  mine
}

test "a wet shaft floods from the bottom, unless a pump has power" {
  sump = cell_at(0, 20)
  expect not after_a_day(".", 100).is_passable(sump)
  expect not after_a_day("P", 0).is_passable(sump)
  expect after_a_day("P", 100).water.percent_full(sump) < 5

  // In the first tick, the pump finds only what seeped into its own cell.
  expect after_a_day("P", 10).water.pumped == 16 + 143 * pump_rate / 10
}

test "the inherited mine has one shaft, which leads to ore" (seed: Int) {
  mine = Mine.inherited(seed)
  expect List.filled_by(width, column => cell_at(column, 1)).count(cell => mine.is_passable(cell))
    == 1
  expect mine.is_passable(cell_at(first_vein_column - 1, first_vein_row))
  expect mine.geology.grade(cell_at(first_vein_column, first_vein_row)) > 0
}
