import ./grid { cell_at }
import ./sketch

// Pours water in at the top left, a little at a time, and lets it settle.
fn settled(drawing: Str, litres: Int) -> Water {
  mine = sketch.dig(drawing)
  var water = Water.new()
  for step in 0..400 {
    if step < litres / 500 { water.seep(cell_at(0, 1), 500) }
    water.flow(mine)
  }

  water
}

test "water falls past a level and collects in the sump" {
  water = settled(".##\n...\n.##", 4000)
  expect water.levels[cell_at(0, 3)] == 4000
}

test "a full sump backs up into the level above it, which fills evenly" {
  water = settled(".##\n...\n.##", 16_000)
  expect water.levels[cell_at(0, 3)] == cell_capacity
  expect (water.levels[cell_at(each(0..3), 2)] - 2000).abs() <= 1
}

test "water passes doors and rubble, but not rock" {
  water = settled(".D%.#.", 4000)
  expect water.levels[cell_at(3, 1)] > 990 and water.levels[cell_at(5, 1)] == 0
}

test "water doesn't wrap around the edge of the map" {
  expect settled(".\n" + "." + "#".repeat(34) + ".", 15_000).levels[cell_at(35, 2)] == 0
}

test "a pump takes only what's there, and a full cell takes no more" {
  var water = Water.new()
  water.seep(cell_at(0, 1), 12_000)
  expect water.seeped == cell_capacity and water.is_flooded(cell_at(0, 1))
  water.pump(cell_at(0, 1), 12_000)
  expect water.pumped == cell_capacity and water.levels.sum() == 0
}

test "in any tunnels, water comes to rest with no room beneath it" (bytes: [u8; 64]) {
  mine = sketch.tangle(bytes)
  var water = Water.new()
  for cell in width..4 * width {
    if mine.is_dug(cell) { water.seep(cell, 6000) }
  }

  var before = Water.new()
  while water != before {
    before = water
    water.flow(mine)
  }

  for cell in 0..10 * width {
    if water.levels[cell] > 0 and mine.is_dug(cell + width) {
      expect water.levels[cell + width] == cell_capacity
    }
  }
}

test "water that's displaced takes the nearest room, through doors and rubble but never upward" {
  mine = sketch.dig(".#.#.\n.D%#.\n##.#.")
  (start, door, fall, sump) = (cell_at(0, 2), cell_at(1, 2), cell_at(2, 2), cell_at(2, 3))
  var water = Water.new()
  for (cell, litres) in [(start, 3000), (door, 9000), (fall, 9500), (sump, 8000)] {
    water.seep(cell, litres)
  }

  after = water.displaced(mine, start) else panic("there's room")
  expect [start, door, fall, sump].map(cell => after.levels[cell]) == [0, 10_000, 10_000, 9500]

  water.seep(start, 500)
  expect water.displaced(mine, start)?.pumped == 0
  water.seep(start, 999)
  expect water.displaced(mine, start)?.pumped == 999
  water.seep(start, 1)
  expect water.displaced(mine, start) is none
}

// The litres that fit in the cells that this one's water could run to, found a row at a time.
fn room_below(mine: Workings, water: Water, start: Cell) -> Int {
  var is_wet = List.filled(cell_count, false), room = 0
  is_wet[start] = true
  for row in row_of(start)..=8 {
    for column in [0, 1, 2, 3, 4, 5, 6, 7, 6, 5, 4, 3, 2, 1, 0] {
      cell = cell_at(column, row)
      is_fed = is_wet[cell - width] or is_wet[cell - 1] or is_wet[cell + 1]
      if is_fed and mine.is_dug(cell) and not replace(edit is_wet[cell], true) {
        room += 10_000 - water.levels[cell]
      }
    }
  }

  room
}

test "in any tunnels, just the water that there's no room for is bailed out, if it's under 1,000 L" (
  bytes: [u8; 64],
  gaps: [u8; 64],
) {
  mine = sketch.tangle(bytes)
  cells = List.filled_by(64, at => sketch.place(u8(at))).filter(cell => mine.is_dug(cell))
  var water = Water.new()
  for at, cell in cells { water.seep(cell, 10_000 - Int(gaps[at]) * 10) }
  for cell in cells {
    left_over = max(water.levels[cell] - room_below(mine, water, cell), 0)
    expect water.displaced(mine, cell)?.pumped
      == if left_over < 1000 { some(left_over) } else { none }
  }
}
