import ./grid { cell_at }
import ./sketch
import ./workings { Fitting }

test "only machines that are on want power, and a deeper pump wants more" {
  var mine = sketch.dig("vDPH\nP..H")
  mine.fit(cell_at(3, 2), Fitting { kind: :hoist, is_on: false })
  expect demand(mine) == Load { fans: 30, pumps: 11 + 12, hoists: 40 }
}

test "a shortage slows whichever comes last" {
  wanted = Load { fans: 30, pumps: 40, hoists: 80 }
  expect speeds(150, wanted, each(Priority.all)) == Speeds { fans: 100, pumps: 100, hoists: 100 }
  expect speeds(90, wanted, :pumps_first) == Speeds { fans: 100, pumps: 100, hoists: 25 }
  expect speeds(90, wanted, :hoists_first) == Speeds { fans: 100, pumps: 0, hoists: 75 }
  expect speeds(90, wanted, :shared) == Speeds { fans: 100, pumps: 50, hoists: 50 }
  expect speeds(15, wanted, :shared) == Speeds { fans: 50, pumps: 0, hoists: 0 }
}
