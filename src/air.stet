// How air divides among the tunnels. The mine is a network of resistances, in which each fan adds
// pressure, and the surface is at pressure 0. The flows are solved exactly, and depend only on the
// mine as it is now.
import ./grid { Cell, Direction, cell_count, is_surface, neighbor, width }
import ./water { Water }
import ./workings { Workings }

// At full power, against a resistance of 1 for each open cell.
const fan_pressure = 2400.0
const fan_resistance = 10.0
const door_resistance = 3000.0
const rubble_resistance = 60.0

// Water this near the roof seals a cell.
const sealed_percent = 95

// A pocket that's sealed off from the surface has no pressure of its own. This leak gives it one,
// and is far too small to show in any flow.
const leak = 1e-9

// The cubic meters a second that leave each cell downward and to the right. A negative flow comes
// in from that side.
pub type Airflow { down: List<F64>, right: List<F64> }
  where down.size == cell_count and right.size == cell_count

// A way for air between two cells. `push` is the fans' pressure, from `cell` toward `next`.
type Duct { cell: Cell, next: Cell, conductance: F64, push: F64 }

// `fan_percent` is how much of their power the fans are getting.
pub fn Airflow.solve(workings: Workings, water: Water, fan_percent: Int) -> Airflow {
  // No air enters or leaves a cell that's solid rock, or that water has sealed.
  claim every cell: Cell {
    (identical(result.down[cell], 0.0) or is_airway(workings, water, cell, cell + width))
      and (identical(result.right[cell], 0.0) or is_airway(workings, water, cell, cell + 1))
  }

  ducts = find_ducts(workings, water, fan_percent)
  pressures = solve_pressures(ducts)
  var down = List.filled(cell_count, 0.0), right = List.filled(cell_count, 0.0)
  for duct in ducts {
    flow = duct.conductance * (pressures[duct.cell] - pressures[duct.next] + duct.push)
    if duct.next == duct.cell + width { down[duct.cell] = flow } else { right[duct.cell] = flow }
  }

  Airflow { down, right }
}

spec fn is_airway(workings: Workings, water: Water, from: Int, to: Int) -> Bool {
  has_air(workings, water, from) and has_air(workings, water, to)
}

spec fn has_air(workings: Workings, water: Water, cell: Int) -> Bool {
  0 <= cell < cell_count and workings.tiles[cell].ground is not :solid and water.levels[cell] < 9500
}

// The flow from a cell to its neighbor, which is negative if the air comes the other way.
pub fn Airflow.outflow(self, cell: Cell, direction: Direction) -> F64 {
  next = neighbor(cell, direction) else return 0.0
  match direction {
    :down => @down[cell]
    :right => @right[cell]
    :up => -@down[next]
    :left => -@right[next]
  }
}

// All of the air that passes through a cell.
pub fn Airflow.through(self, cell: Cell) -> F64 {
  Direction.all.sum(direction => @outflow(cell, direction).abs()) / 2.0
}

// The way that most of a cell's air leaves it.
pub fn Airflow.heading(self, cell: Cell) -> Direction {
  Direction.all.max_by(direction => @outflow(cell, direction)) else panic("there are directions")
}

// How hard it is for air to cross a cell, or none if it can't.
pub fn resistance(workings: Workings, water: Water, cell: Cell) -> F64? {
  if not workings.is_dug(cell) or water.percent_full(cell) >= sealed_percent { return none }
  when_dry = if not workings.is_open(cell) {
    rubble_resistance
  } else if workings.active(cell, :door) is not none {
    door_resistance
  } else if workings.active(cell, :fan) is not none {
    fan_resistance
  } else {
    1.0
  }

  headroom = F64(100 - water.percent_full(cell)) / 100.0
  when_dry / (headroom * headroom)
}

// Each duct leads down or to the right, so `next` is always the later cell.
fn find_ducts(workings: Workings, water: Water, fan_percent: Int) -> List<Duct> {
  claim every duct in result {
    is_airway(workings, water, duct.cell, duct.next)
      and (duct.next == duct.cell + width or duct.next == duct.cell + 1)
  }

  pressure = fan_pressure * F64(fan_percent) / 100.0
  var ducts = List<Duct>()
  for cell in 0..cell_count {
    near = resistance(workings, water, cell) else continue
    for (forward, backward) in [(Direction.down, Direction.up), (Direction.right, Direction.left)] {
      next = neighbor(cell, forward) else continue
      if is_surface(next) { continue }
      far = resistance(workings, water, next) else continue
      var push = 0.0
      if workings.active(cell, :fan)?.facing == forward { push += pressure }
      if workings.active(next, :fan)?.facing == backward { push -= pressure }
      ducts.push(Duct { cell, next, conductance: 2.0 / (near + far), push })
    }
  }

  ducts
}

// The equation that balances one cell's air. Cells are eliminated in order, so each is only ever
// linked to the `width` unknowns that follow it, and `links[i]` is its conductance to the one
// that's i + 1 places on.
type Balance {
  cell: Cell,
  total: F64 = leak,
  supply: F64 = 0.0,
  links: [F64; width] = [0.0; width],
}

// Finds the pressures at which as much air leaves each cell as enters it.
fn solve_pressures(ducts: [Duct]) -> List<F64> {
  var balances = write_balances(ducts)
  eliminate(edit balances)

  var pressures = List.filled(cell_count, 0.0)
  for at in reverse 0..balances.size {
    balance = balances[at]
    var supply = balance.supply
    for gap in 0..min(width, balances.size - at - 1) {
      supply += balance.links[gap] * pressures[balances[at + gap + 1].cell]
    }

    pressures[balance.cell] = supply / balance.total
  }

  pressures
}

fn write_balances(ducts: [Duct]) -> List<Balance> {
  var has_duct = List.filled(cell_count, false)
  for duct in ducts { (has_duct[duct.cell], has_duct[duct.next]) = (true, true) }

  var balances = List<Balance>(), places = List.filled(cell_count, 0)
  for cell in width..cell_count {
    places[cell] = balances.size
    if has_duct[cell] { balances.push(Balance { cell }) }
  }

  for duct in ducts {
    (near, far) = (places[duct.cell], places[duct.next])
    balances[far].total += duct.conductance
    balances[far].supply += duct.conductance * duct.push
    if is_surface(duct.cell) { continue }
    balances[near].total += duct.conductance
    balances[near].supply -= duct.conductance * duct.push
    balances[near].links[far - near - 1] = duct.conductance
  }

  balances
}

// Gaussian elimination, which needs no pivoting on a network of resistances.
fn eliminate(edit balances: [Balance]) {
  for at in 0..balances.size {
    pivot = balances[at]
    for gap, link in pivot.links {
      if link == 0.0 { continue }
      share = link / pivot.total
      edit linked = balances[at + gap + 1]
      linked.total -= share * link
      linked.supply += share * pivot.supply
      for further in gap + 1..width {
        linked.links[further - gap - 1] += share * pivot.links[further]
      }
    }
  }
}
