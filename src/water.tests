import ./grid { cell_at }
import ./sketch

// Pours water in at the top left, a little at a time, and lets it settle.
fn settled(drawing: Str, litres: Int) -> Water {
  mine = sketch.dig(drawing)
  var water = Water.new()
  for step in 0..400 {
    if step < litres / 500 { water.seep(cell_at(0, 1), 500) }
    water.flow(mine)
  }

  water
}

test "water falls past a level and collects in the sump" {
  water = settled(".##\n...\n.##", 4000)
  expect water.levels[cell_at(0, 3)] == 4000
}

test "a full sump backs up into the level above it, which fills evenly" {
  water = settled(".##\n...\n.##", 16_000)
  expect water.levels[cell_at(0, 3)] == cell_capacity
  expect (water.levels[cell_at(each(0..3), 2)] - 2000).abs() <= 1
}

test "water passes doors and rubble, but not rock" {
  water = settled(".D%.#.", 4000)
  expect water.levels[cell_at(3, 1)] > 990 and water.levels[cell_at(5, 1)] == 0
}

test "water doesn't wrap around the edge of the map" {
  expect settled(".\n" + "." + "#".repeat(34) + ".", 15_000).levels[cell_at(35, 2)] == 0
}

test "a pump takes only what's there, and a full cell takes no more" {
  var water = Water.new()
  water.seep(cell_at(0, 1), 12_000)
  expect water.seeped == cell_capacity and water.is_flooded(cell_at(0, 1))
  water.pump(cell_at(0, 1), 12_000)
  expect water.pumped == cell_capacity and water.levels.sum() == 0
}

test "in any tunnels, water comes to rest with no room beneath it" (bytes: [u8; 64]) {
  mine = sketch.tangle(bytes)
  var water = Water.new()
  for cell in width..4 * width {
    if mine.is_dug(cell) { water.seep(cell, 6000) }
  }

  var before = Water.new()
  while water != before {
    before = water
    water.flow(mine)
  }

  for cell in 0..10 * width {
    if water.levels[cell] > 0 and mine.is_dug(cell + width) {
      expect water.levels[cell + width] == cell_capacity
    }
  }
}
