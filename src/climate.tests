import ./grid { cell_at }
import ./sketch

fn after_ticks(drawing: Str, ticks: Int, foulings: [Fouling] = []) -> Climate {
  (mine, dry) = (sketch.dig(drawing), Water.new())
  airflow = Airflow.solve(mine, dry, 100)
  var climate = Climate.new()
  for _ in 0..ticks { climate.step(mine, dry, airflow, foulings) }
  climate
}

// Two shafts that are joined at the bottom, in row `rows`.
fn twin_shafts(top: Str, rows: Int) -> Text { "{top}\n" + ".#.\n".repeat(rows - 2) + "..." }

test "a short dead end stays breathable, and a long one doesn't" {
  expect after_ticks(".\n".repeat(6), 600).percent_fresh(cell_at(0, 6)) > 90
  expect after_ticks(".\n".repeat(30), 600).percent_fresh(cell_at(0, 30)) < 40
}

test "a second shaft helps only once a fan drives air round" {
  bottom = cell_at(1, 30)
  (still, blown) =
    (after_ticks(twin_shafts(".#.", 30), 600), after_ticks(twin_shafts("v#.", 30), 600))
  expect still.percent_fresh(bottom) < 40 and blown.percent_fresh(bottom) > 90
  expect blown.degrees(bottom) < still.degrees(bottom) - 5
}

test "more fans keep a deep level cooler" {
  bottom = cell_at(1, 50)
  one_fan = after_ticks(twin_shafts("v#.", 50), 300)
  expect after_ticks(twin_shafts("v#^", 50), 300).degrees(bottom) < one_fan.degrees(bottom) - 3
}

test "foul air goes downwind" {
  climate =
    after_ticks(twin_shafts("v#.", 20), 200, [Fouling { cell: cell_at(1, 20), amount: 300_000 }])
  expect climate.percent_fresh(cell_at(0, 10)) > 95 and climate.percent_fresh(cell_at(2, 10)) < 60
}

test "the surface stays fresh and cool" {
  climate = after_ticks("^#.\n...", 50, [Fouling { cell: cell_at(0, 1), amount: 9_000_000 }])
  expect climate.percent_fresh(cell_at(0, 1)) == 0
  expect climate.percent_fresh(cell_at(0, 0)) == 100 and climate.degrees(cell_at(0, 0)) == 12
}

test "fresh air hardly gets past a door or a fall, and not at all through a flood" {
  gas = [Fouling { cell: cell_at(0, 3), amount: 20_000 }]
  expect after_ticks(".\n.\n.", 200, gas).percent_fresh(cell_at(0, 3)) > 70
  expect after_ticks(".\n{each("D", "%")}\n.", 200, gas).percent_fresh(cell_at(0, 3)) == 0

  mine = sketch.dig(".\n.")
  var water = Water.new(), climate = Climate.new()
  water.seep(cell_at(0, 1), 9500)
  for _ in 0..600 {
    climate.step(mine, water, Airflow.solve(mine, water, 100), [])
  }

  expect climate.percent_fresh(cell_at(0, 1)) == 0 and climate.percent_fresh(cell_at(0, 2)) == 0
}
