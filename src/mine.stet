// The place itself: rock, tunnels, water and air, and how they change in one tick.
import ./air { Airflow }
import ./climate { Climate, Fouling }
import ./geology { Geology, first_vein_column, first_vein_row, shaft_column }
import ./grid { Cell, cell_at, cell_count, width }
import ./power { Speeds }
import ./water { Water }
import ./workings { Fitting, Workings }

// Litres in a tick, at full power.
pub const pump_rate = 600

// Water moves about this many cells in a tick.
const flows_per_tick = 4

pub data Mine {
  geology: Geology,
  workings: Workings,
  water: Water = Water.new(),
  climate: Climate = Climate.new(),
}

// One shaft with a hoist and a small sump, and a level that ends at the first vein.
pub fn Mine.inherited(seed: Int) -> Mine {
  var tunnels = Workings.new()
  for row in 1..=first_vein_row + 1 { tunnels.open_up(cell_at(shaft_column, row)) }
  for column in shaft_column..first_vein_column { tunnels.open_up(cell_at(column, first_vein_row)) }
  tunnels.fit(cell_at(shaft_column, 0), Fitting { kind: :hoist })
  Mine { geology: Geology.generate(seed), workings: tunnels }
}

// Whether a crew or a cart can enter the cell.
pub fn Mine.is_passable(self, cell: Cell) -> Bool {
  claim result == (@workings.tiles[cell].ground is :open and @water.levels[cell] < 7500)

  @workings.is_open(cell) and not @water.is_flooded(cell)
}

pub fn Mine.airflow(self, speeds: Speeds) -> Airflow {
  Airflow.solve(@workings, @water, speeds.fans)
}

pub fn Mine.step(edit self, speeds: Speeds, foulings: [Fouling]) {
  claim before Airflow.solve(_, _, percent) { percent == speeds.fans }

  // Water leaves only by a pump that's on, and no faster than that pump's power allows.
  claim before Water.pump(_, cell, _) { (old @workings).is_drained(cell) }
  claim if speeds.pumps >= 0 {
    @water.pumped <= old @water.pumped + @workings.running_pumps() * 6 * speeds.pumps
  }

  // The count of what has come in is never wound back, which would let water vanish.
  claim @water.seeped >= old @water.seeped

  // None gets into solid rock.
  claim stays_out_of_rock(@workings, old @water, @water)

  for cell in width..cell_count {
    if @workings.is_dug(cell) { @water.seep(cell, @geology.seepage(cell)) }
  }

  // Pumping between the flows lets a pump in a shaft catch the water that falls past it.
  hoses = @workings.hoses()
  litres = pump_rate / flows_per_tick * speeds.pumps / 100
  for round in 0..flows_per_tick {
    for at, hose in hoses {
      invariant stays_out_of_rock(@workings, old @water, @water)
      invariant @water.pumped <= old @water.pumped + (round * hoses.size + at) * litres

      @draw_water(hose, litres)
    }

    @water.flow(@workings)
  }

  @climate.step(@workings, @water, @airflow(speeds), foulings)
}

pub spec fn stays_out_of_rock(workings: Workings, before: Water, after: Water) -> Bool {
  every cell: Cell {
    if not workings.is_dug(cell) { after.levels[cell] <= before.levels[cell] }
  }
}

// Pumps up to this many litres in all from the cells along a hose, highest first.
fn Mine.draw_water(edit self, hose: [Cell], litres: Size) {
  claim @water.pumped <= old @water.pumped + litres
  claim every cell: Cell { @water.levels[cell] <= (old @water.levels)[cell] }

  limit = @water.pumped + litres
  for cell in hose { @water.pump(cell, limit - @water.pumped) }
}
