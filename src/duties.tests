import ./crew { endurance_ticks }
import ./crew_words { explain }
import ./geology { Geology }
import ./grid { Direction, cell_at, neighbor, width }
import ./sketch { mine_of, place, tangled_mine }

const untouched = Ore.survey(Geology.uniform(:vein))

fn after(ticks: Int, take crew: Crew, mine: Mine) -> Crew {
  for _ in 0..ticks { crew = step([crew], mine, untouched)[0] }
  crew
}

fn crew_at(cell: Cell) -> Crew { Crew { name: "Pascoe", at: cell } }

test "a crew walks to a face and digs" {
  mine = mine_of(".\n..*")
  expect explain(after(1, crew_at(cell_at(0, 0)), mine), mine) == "is walking to a face at 40 m"
  expect explain(after(4, crew_at(cell_at(0, 0)), mine), mine) == "is digging at 40 m"
}

test "a crew withdraws from water, rests, and won't go back while it's there" {
  var mine = mine_of(".\n..*")
  mine.water.seep(cell_at(1, 2), 8000)
  crew = crew_at(cell_at(1, 2))
  expect explain(after(2, crew, mine), mine) == "is withdrawing from deep water (80% full) at 40 m"
  expect explain(after(4, crew, mine), mine)
    == "is resting, after fleeing deep water (80% full) at 40 m"
  expect explain(after(40, crew, mine), mine)
    == "won't go to the face: deep water (80% full) at 40 m"
  expect after(40, crew, mine).at == cell_at(0, 0)
}

test "a crew with no room for another tub waits for the carts" {
  var ore = untouched
  for _ in 0..max_tubs { ore.fill_tub(cell_at(1, 1), 10, cell_at(0, 1)) }
  expect step([crew_at(cell_at(0, 1))], mine_of(".*"), ore)[0].duty == :waiting_for_carts

  // Barren rock needs no tubs.
  ore.fill_tub(cell_at(1, 1), ore.unmined[cell_at(1, 1)], cell_at(0, 1))
  expect step([crew_at(cell_at(0, 1))], mine_of(".*"), ore)[0].duty == :digging(cell_at(1, 1))
}

test "a crew behind a fall makes for a safe cell, and digs itself out" {
  var mine = mine_of(".\n%\n.\n.\n.")
  mine.water.seep(cell_at(0, 5), 6000)
  expect after(1, crew_at(cell_at(0, 5)), mine).duty is :trapped(_, _)
  expect after(3, crew_at(cell_at(0, 5)), mine).duty == :digging(cell_at(0, 2))
}

test "a crew beyond a flood is cut off, and is lost only if it has nowhere safe" {
  var mine = mine_of(".\n...")
  mine.water.seep(cell_at(1, 2), 9000)
  expect after(500, crew_at(cell_at(2, 2)), mine).duty == :cut_off
  mine.water.seep(cell_at(2, 2), 5000)
  expect not after(endurance_ticks, crew_at(cell_at(2, 2)), mine).is_lost()
  expect after(endurance_ticks + 1, crew_at(cell_at(2, 2)), mine).is_lost()
}

// Spreads out from the cell until it finds daylight or runs out of tunnel.
fn finds_daylight(mine: Mine, start: Cell) -> Bool {
  var reached: List<Cell> = [start], at = 0
  while at < reached.size {
    for direction in Direction.all {
      next = neighbor(reached[at], direction) else continue
      if mine.workings.is_open(next) and mine.water.levels[next] < 7500 {
        reached.push_unique(next)
      }
    }

    at += 1
  }

  reached.any(cell => cell < width)
}

test "in any tunnels, a crew in danger reaches the surface just when there's a way" (
  bytes: [u8; 64],
  floods: [u8; 8],
  number: u8,
) {
  var mine = tangled_mine(bytes)
  start = place(number)
  mine.workings.open_up(start)
  mine.water.seep(start, 5000)
  for index, flood in floods {
    mine.water.seep(cell_at(flood % 8, index + 1), Int(flood) * 50)
  }

  var crew = crew_at(start)
  for _ in 0..64 {
    if not is_surface(crew.at) { crew = after(1, crew, mine) }
  }

  expect is_surface(crew.at) == finds_daylight(mine, start)
}

test "a crew rests for three hours, and then goes back to work" {
  (mine, start) = (mine_of(".\n.*"), cell_at(0, 0))
  crew = Crew {
    ..crew_at(start),
    duty: :withdrawing(Danger { hazard: :heat, at: cell_at(0, 1), reading: 36 }),
  }

  expect after(1 + 18, crew, mine).duty is :resting(_, _)
  expect after(1 + 19, crew, mine).duty is :walking(_)
}

test "a crew that withdraws goes out through water that it wouldn't work in" {
  var mine = mine_of(".\n....*")
  for column in [1, 3] { mine.water.seep(cell_at(column, 2), 7499) }
  crew = after(5, crew_at(cell_at(3, 2)), mine)
  expect crew.at == cell_at(0, 0)
    and crew.duty is :withdrawing(Danger { at, .. })
    and at == cell_at(3, 2)
}

// The fewest steps to a goal, found by spreading out from the start a ring at a time.
fn fewest_steps(mine: Mine, start: Cell, is_goal: fn(Cell) -> Bool) -> Int? {
  var reached: List<Cell> = [start], ring_start = 0, steps = 0
  while ring_start < reached.size {
    ring = copy reached[ring_start..]
    if ring.any(cell => is_goal(cell)) { return steps }
    (ring_start, steps) = (reached.size, steps + 1)
    for cell in ring {
      for next in Direction.all.filter_map(direction => neighbor(cell, direction)) {
        if mine.workings.is_open(next) and mine.water.levels[next] < 7500 {
          reached.push_unique(next)
        }
      }
    }
  }

  none
}

test "in any tunnels, a crew in danger takes a shortest way to the surface, or else to safety" (
  bytes: [u8; 64],
  floods: [u8; 64],
  number: u8,
) {
  var mine = tangled_mine(bytes)
  start = place(number)
  mine.workings.open_up(start)
  mine.water.seep(start, each(4000, 7500))
  for index, flood in floods {
    cell = cell_at(index % 8, index / 8 + 1)
    if cell != start { mine.water.seep(cell, Int(flood) * 33) }
  }

  next = after(1, crew_at(start), mine).at
  if fewest_steps(mine, start, is_surface) is some(steps) {
    expect fewest_steps(mine, next, is_surface) == steps - 1
  } else if fewest_steps(mine, start, cell => mine.water.levels[cell] < 4000) is some(steps) {
    expect fewest_steps(mine, next, cell => mine.water.levels[cell] < 4000) == steps - 1
  } else {
    expect next == start
  }
}
