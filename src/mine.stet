// The place itself: rock, tunnels, water and air, and how they change in one tick.
import ./air { Airflow }
import ./climate { Climate, Fouling }
import ./geology { Geology, first_vein_column, first_vein_row, shaft_column }
import ./grid { Cell, cell_at, cell_count, width }
import ./power { Speeds }
import ./water { Water }
import ./workings { Fitting, Workings }

// Litres in a tick, at full power.
pub const pump_rate = 300

// Water moves about this many cells in a tick.
const flows_per_tick = 4

pub data Mine {
  geology: Geology,
  workings: Workings,
  water: Water = Water.new(),
  climate: Climate = Climate.new(),
}

// One shaft with a hoist and a small sump, and a level that ends at the first vein.
pub fn Mine.inherited(seed: Int) -> Mine {
  var tunnels = Workings.new()
  for row in 1..=first_vein_row + 1 { tunnels.open_up(cell_at(shaft_column, row)) }
  for column in shaft_column..first_vein_column { tunnels.open_up(cell_at(column, first_vein_row)) }
  tunnels.fit(cell_at(shaft_column, 0), Fitting { kind: :hoist })
  Mine { geology: Geology.generate(seed), workings: tunnels }
}

// Whether a crew or a cart can enter the cell.
pub fn Mine.is_passable(self, cell: Cell) -> Bool {
  claim result == (@workings.tiles[cell].ground is :open and @water.levels[cell] < 7500)

  @workings.is_open(cell) and not @water.is_flooded(cell)
}

pub fn Mine.airflow(self, speeds: Speeds) -> Airflow {
  Airflow.solve(@workings, @water, speeds.fans)
}

pub fn Mine.step(edit self, speeds: Speeds, foulings: [Fouling]) {
  for cell in width..cell_count {
    if not @workings.is_dug(cell) { continue }
    @water.seep(cell, @geology.seepage(cell))
    if @workings.active(cell, :pump) is not none {
      @water.pump(cell, pump_rate * speeds.pumps / 100)
    }
  }

  for _ in 0..flows_per_tick { @water.flow(@workings) }
  @climate.step(@workings, @water, @airflow(speeds), foulings)
}
