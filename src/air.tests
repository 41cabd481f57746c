import ./grid { cell_at, height }
import ./sketch
import ./workings { Fitting }

fn airflow(drawing: Str) -> Airflow { Airflow.solve(sketch.dig(drawing), Water.new(), 100) }

fn is_close(a: F64, b: F64) -> Bool { (a - b).abs() < 0.01 }

// What a fan at full power gives, and how hard each cell is for air to cross. These are written out
// here so that a slip in air.stet isn't in its test too.
const full_push = 2400.0

fn expected_resistance(tile: workings.Tile, litres: Int) -> F64? {
  if litres >= 9500 { return none }
  when_dry = match (tile.ground, tile.fitting) {
    (:solid, _) => return none
    (:rubble, _) => 60.0
    (:open, some(Fitting { kind: :door, is_on: true, .. })) => 3000.0
    (:open, some(Fitting { kind: :fan, is_on: true, .. })) => 10.0
    (:open, _) => 1.0
  }

  when_dry * (100.0 / F64(100 - litres / 100)).powi(2)
}

// Together these two laws allow only one set of flows: each cell's air balances, and the fans'
// pressure is used up exactly by the resistance along every way from the surface to a cell.
fn expect_lawful(mine: Workings, water: Water, fan_percent: Int = 100) {
  flows = Airflow.solve(mine, water, fan_percent)
  push = full_push * F64(fan_percent) / 100.0
  var pressures = Map<Int, F64>(), queue = Deque<Cell>()
  for cell in 0..width {
    pressures[cell] = 0.0
    queue.push_back(cell)
  }

  for cell in width..cell_count {
    expect is_close(Direction.all.sum(direction => flows.outflow(cell, direction)), 0.0)
    if expected_resistance(mine.tiles[cell], water.levels[cell]) is none {
      expect flows.through(cell) == 0.0
    }
  }

  while queue.pop_front() is some(cell) {
    for direction in Direction.all {
      next = neighbor(cell, direction) else continue
      near = expected_resistance(mine.tiles[cell], water.levels[cell]) else continue
      far = expected_resistance(mine.tiles[next], water.levels[next]) else continue
      var pressure = pressures.get(cell) else panic("it was queued")
      pressure -= flows.outflow(cell, direction) * (near + far) / 2.0
      if blows_into(mine, cell, next) { pressure += push }
      if blows_into(mine, next, cell) { pressure -= push }
      if not pressures.has(next) { queue.push_back(next) }
      expect is_close(pressures.get_or_insert(next, pressure), pressure)
    }
  }
}

fn blows_into(mine: Workings, cell: Cell, next: Cell) -> Bool {
  mine.tiles[cell].fitting is some(Fitting { kind: :fan, is_on: true, facing })
    and neighbor(cell, facing) == next
}

test "in any tunnels, air balances at each junction and divides by resistance" (
  bytes: [u8; 64],
  floods: [u8; 8],
  switches: [u8; 8],
  shortage: u8,
) {
  var mine = sketch.tangle(bytes)
  for index, column in switches { sketch.switch_off(edit mine, cell_at(column % 8, index + 1)) }
  var water = Water.new()
  for index, flood in floods { water.seep(cell_at(flood % 8, index + 1), Int(flood) * 50) }
  expect_lawful(mine, water, 100 - shortage % 101)
}

test "the same holds when the whole claim is dug out" {
  var mine = sketch.dig((".".repeat(width) + "\n").repeat(height - 1))
  mine.fit(cell_at(width - 1, height - 1), Fitting { kind: :fan, facing: :left })
  mine.fit(cell_at(0, 1), Fitting { kind: :fan, facing: :up })
  expect_lawful(mine, Water.new())
}

test "a fan moves nothing in a dead end, and drives air round a loop" {
  expect airflow("v\n.\n.").through(cell_at(0, 2)) < 0.01
  flows = airflow("v#.\n.#.\n...")
  expect is_close(flows.through(cell_at(1, 3)), full_push / 17.0)
  expect flows.heading(cell_at(1, 3)) == :right and flows.heading(cell_at(2, 2)) == :up
}

test "a route three times as long gets a third of the air" {
  flows = airflow("v#.\n...\n.#.\n...")
  expect is_close(flows.through(cell_at(1, 2)), 3.0 * flows.through(cell_at(1, 4)))
}

test "a shortcut steals the air from a deep level, and a door gives it back" {
  deep = ".###.\n".repeat(20) + "....."
  bottom = cell_at(2, 23)
  before = airflow("v###.\n.###.\n" + deep).through(bottom)
  expect airflow("v###.\n.....\n" + deep).through(bottom) < before / 3.0
  expect airflow("v###.\n..D..\n" + deep).through(bottom) > before * 0.95
}

// The air in the lower of two crosscuts, when the upper one has this in it.
fn air_below(take mine: Workings, is_on: Bool = true) -> F64 {
  if not is_on { sketch.switch_off(edit mine, cell_at(1, 2)) }
  Airflow.solve(mine, Water.new(), 100).through(cell_at(1, 4))
}

test "a roof fall holds back most of the air, a shut door more, and an open door none" {
  [tunnel, fall, door, rock] = [".", "%", "D", "#"].map(
    cell => sketch.dig("v#.\n.{cell}.\n.#.\n...")
  ) else panic("there are four")
  expect 2.0 * air_below(tunnel) < air_below(fall) < air_below(door) < air_below(rock)
  expect air_below(door, is_on: false) == air_below(tunnel)
}

test "a fan that's off moves no air" {
  var mine = sketch.dig("v#.\n...")
  sketch.switch_off(edit mine, cell_at(0, 1))
  expect Airflow.solve(mine, Water.new(), 100).through(cell_at(1, 2)) == 0.0
}

test "air gets over water until a cell is 95% full" {
  mine = sketch.dig("v#.\n...")
  var water = Water.new()
  water.seep(cell_at(1, 2), 9499)
  expect Airflow.solve(mine, water, 100).through(cell_at(1, 2)) > 1.0
  water.seep(cell_at(1, 2), 1)
  expect Airflow.solve(mine, water, 100).through(cell_at(1, 2)) == 0.0
}

test "rising water chokes an airway and then seals it" {
  mine = sketch.dig("v#.\n...")
  var water = Water.new(), last = F64.infinity()
  for _ in 0..=5 {
    flow = Airflow.solve(mine, water, 100).through(cell_at(0, 2))
    expect flow < last
    last = flow
    water.seep(cell_at(1, 2), 2000)
  }

  expect last < 0.01
}

test "fans on half power move half the air" {
  half = Airflow.solve(sketch.dig("v#.\n..."), Water.new(), 50)
  expect is_close(half.through(cell_at(1, 2)) * 2.0, airflow("v#.\n...").through(cell_at(1, 2)))
}
