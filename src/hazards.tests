import ./climate { Fouling }
import ./grid { cell_at }
import ./power { Speeds }
import ./sketch { mine_of }

fn shaft(rows: Int) -> Mine { mine_of(".\n".repeat(rows)) }

test "water slows a crew, then keeps it away, and then drives it out" {
  var mine = shaft(1)
  cell = cell_at(0, 1)
  expect pace(mine, cell) == 100
  mine.water.seep(cell, 3999)
  expect pace(mine, cell) == 75 and danger_at(mine, cell, inviting) is not none
  mine.water.seep(cell, 1)
  expect danger_at(mine, cell)?.describe() == "deep water (40% full) at 20 m"
}

test "foul air and hot air are dangers" {
  var mine = shaft(50)
  running = Speeds { fans: 100, pumps: 100, hoists: 100 }
  for _ in 0..80 {
    mine.step(running, [Fouling { cell: cell_at(0, 10), amount: 50_000 }])
  }

  expect danger_at(mine, cell_at(0, 1)) is none
  expect danger_at(mine, cell_at(0, 10))?.hazard == :bad_air
  expect danger_at(mine, cell_at(0, 50))?.hazard == :heat
}

test "each danger has its own words, in full and in brief" {
  (hazard, words, brief): (Hazard, Str, Str) = each(
    (:water, "deep water (45% full) at 60 m", "water 45%"),
    (:bad_air, "bad air (45% fresh) at 60 m", "air 45%"),
    (:heat, "heat (45°C) at 60 m", "heat 45°C"),
  )
  danger = Danger { hazard, at: cell_at(7, 3), reading: 45 }
  expect danger.describe() == words and danger.brief() == brief
}

test "a crew won't set out for a face below 60% air, above 34°C or from 30% water" {
  expect inviting == Limits { water: 29, air: 60, degrees: 34 }
}
