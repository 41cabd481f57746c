// How fresh and how hot the air is in each cell. Cool, fresh air comes from the surface, the rock
// warms and fouls it, and the airflow carries it along. Where there's no flow it only spreads by
// mixing, which keeps a short dead end breathable and no more.
import bytes { Bytes }
import ./air { Airflow }
import ./geology { rock_temperature }
import ./grid { Cell, Direction, cell_count, is_surface, neighbor, row_of, width }
import ./water { Water }
import ./workings { Workings }

// These are in hundredths of a percent, and of a degree Celsius.
const fresh = 10_000
const surface_temperature = 1200
const max_temperature = 6000

type Freshness = Int where 0 <= it <= fresh
type Temperature = Int where surface_temperature <= it <= max_temperature

// A cell's next air is an average of its own, its neighbors' and the rock's warmth. These weigh
// each of them against an inflow of one cubic meter a second.
const own_weight = 30.0
const mixing_weight = 30.0
const rock_weight = 0.5

// Air hardly mixes through a door, rubble or the gap above deep water.
const tight_resistance = 50.0
const tight_mixing_weight = 2.0

data Air { freshness: Freshness = fresh, temperature: Temperature = surface_temperature }

pub type Climate { cells: List<Air> } where cells.size == cell_count

pub Climate is Bytes

// Something that uses up a cell's air. An `amount` of 100 takes 1% from a flow of one cubic meter a
// second.
pub data Fouling { cell: Cell, amount: Int }

pub fn Climate.new() -> Climate { Climate { cells: List.filled(cell_count, Air {}) } }

pub fn Climate.percent_fresh(self, cell: Cell) -> Int { @cells[cell].freshness / 100 }

pub fn Climate.degrees(self, cell: Cell) -> Int { @cells[cell].temperature / 100 }

// A cell that has just been dug fills with air from the one that it was dug from.
pub fn Climate.spread(edit self, from: Cell, to: Cell) { @cells[to] = @cells[from] }

pub fn Climate.step(
  edit self,
  workings: Workings,
  water: Water,
  airflow: Airflow,
  foulings: [Fouling],
) {
  dug = List.filled_by(cell_count - width, at => at + width).filter(cell => workings.is_dug(cell))

  // One pass each way lets air travel as quickly up a shaft as down it.
  for cell in dug + dug.reversed() {
    fouled = foulings.sum(fouling => if fouling.cell == cell { fouling.amount } else { 0 })
    @cells[cell] = @mixed(workings, water, airflow, cell, fouled + rock_fouling(cell))
  }
}

// Deeper rock gives off more gas.
fn rock_fouling(cell: Cell) -> Int { 500 + 10 * row_of(cell) }

fn Climate.mixed(
  self,
  workings: Workings,
  water: Water,
  airflow: Airflow,
  cell: Cell,
  fouled: Int,
) -> Air {
  require not is_surface(cell)

  var weight = own_weight
  var freshness = own_weight * F64(@cells[cell].freshness) - F64(fouled)
  var warmth = own_weight * F64(@cells[cell].temperature)
  near = air.resistance(workings, water, cell)
  for direction in Direction.all {
    next = neighbor(cell, direction) else continue
    (some(here), some(there)) = (near, air.resistance(workings, water, next)) else continue
    is_tight = here > tight_resistance or there > tight_resistance
    mixing = if is_tight { tight_mixing_weight } else { mixing_weight }
    share = mixing + max(-airflow.outflow(cell, direction), 0.0)
    weight += share
    freshness += share * F64(@cells[next].freshness)
    warmth += share * F64(@cells[next].temperature)
  }

  warmth += rock_weight * F64(rock_temperature(cell))
  temperature =
    (warmth / (weight + rock_weight)).round().to_int(surface_temperature, max_temperature)
  Air {
    freshness: (freshness / weight).round().to_int_clamped(0, fresh),  // Air can run out.
    temperature: temperature else panic("an average lies between its parts"),
  }
}
