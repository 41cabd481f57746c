// The rock under the claim. It's richer, harder, hotter and wetter the deeper it lies.
import bytes { Bytes }
import random
import ./grid { Cell, Column, Row, cell_at, cell_count, height, row_of, width }

// `effort` is the work to dig through a cell at the surface, and `wetness` scales its seepage.
pub table Rock | title: Str       | effort: Int | wetness: Int | richness: Int {
  soil         | "Soil"           | 3600        | 1            | 0
  slate        | "Slate"          | 6000        | 1            | 0
  granite      | "Granite"        | 12_000      | 0            | 0
  aquifer      | "Wet sandstone"  | 4800        | 20           | 0
  vein         | "Copper vein"    | 6000        | 2            | 1
  lode         | "The Great Lode" | 6000        | 3            | 2
}

pub const tubs_per_cell = 4
pub const rubble_effort = 3000

// The inherited shaft goes down to the level of the first vein.
pub const shaft_column: Column = 9
pub const first_vein_row: Row = 4
pub const first_vein_column: Column = 12

const vein_rows: [Row; 4] = [13, 22, 32, 43]
const aquifer_rows: [Row; 3] = [17, 36, 49]
const lode_row: Row = 55

pub type Geology { rocks: List<Rock> } where rocks.size == cell_count

pub Geology is Bytes

pub fn Geology.uniform(rock: Rock) -> Geology { Geology { rocks: List.filled(cell_count, rock) } }

pub fn Geology.generate(seed: Int) -> Geology {
  var rng = random.new(seed), geology = Geology.uniform(:slate)
  geology.lay_bed(edit rng, :soil, top: 1, thickness: 2, start: 0, length: width)
  for cell in 0..2 * width { geology.rocks[cell] = :soil }

  for _ in 0..26 {
    (top, start) = (rng.between(8, height - 3), rng.below(width))
    (thickness, length) = (rng.between(1, 3), rng.between(3, 9))
    geology.lay_bed(edit rng, :granite, top, thickness, start, length)
  }

  for top in aquifer_rows { geology.lay_bed(edit rng, :aquifer, top, 2, 0, width) }

  for column in first_vein_column..first_vein_column + 8 {
    geology.rocks[cell_at(column, first_vein_row)] = :vein
    geology.rocks[cell_at(column + 1, first_vein_row + 1)] = :vein
  }

  // The veins lie to alternate sides, so that no one shaft passes through them all.
  for index, top in vein_rows {
    start = if index % 2 == 0 { rng.between(17, 24) } else { rng.between(0, 6) }
    geology.lay_bed(edit rng, :vein, top, 2, start, 11)
  }

  lode_start = rng.between(10, 20)
  geology.lay_bed(edit rng, :lode, lode_row, 3, lode_start, 13)
  geology
}

// Lays a bed that wanders at most one row above or below `top`, and ends at the edge of the map.
fn Geology.lay_bed(
  edit self,
  edit rng: random.Rng,
  rock: Rock,
  top: Row,
  thickness: Int,
  start: Int,
  length: Int,
) {
  var offset = 0
  for column in start..min(start + length, width) {
    for row in top + offset..min(top + offset + thickness, height) {
      @rocks[cell_at(column, row)] = rock
    }

    if rng.below(3) == 0 { offset = (offset + rng.between(-1, 1)).clamp(-1, 1) }
  }
}

pub fn Geology.rock(self, cell: Cell) -> Rock { @rocks[cell] }

// The work to dig through a barren cell, or to fill one tub from a cell of ore. A crew in good
// conditions does 100 in a tick.
pub fn Geology.effort(self, cell: Cell) -> Int { @rock(cell).effort * (60 + row_of(cell)) / 60 }

// The kilograms of copper in one tub of this cell's ore.
pub fn Geology.grade(self, cell: Cell) -> Int { @rock(cell).richness * (110 + 10 * row_of(cell)) }

// The litres that seep into this cell in a tick, once it's dug.
pub fn Geology.seepage(self, cell: Cell) -> Int { @rock(cell).wetness * (row_of(cell) + 10) / 24 }

// In hundredths of a degree Celsius.
pub fn rock_temperature(cell: Cell) -> Int { 1400 + 70 * row_of(cell) }
