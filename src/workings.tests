import ./grid { cell_at }
import ./sketch

fn roped_cells(mine: Workings) -> Int { mine.ropes().count(has_rope => has_rope) }

test "only rock and rubble can be marked, and digging clears the mark" {
  var mine = sketch.dig(".#")
  mine.mark(cell_at(0, 1), :normal)
  mine.mark(cell_at(1, 1), :normal)
  expect not mine.is_marked(cell_at(0, 1)) and mine.is_marked(cell_at(1, 1))

  expect not mine.work(cell_at(1, 1), 60, effort: 100)
  expect mine.work(cell_at(1, 1), 60, effort: 100)
  mine.open_up(cell_at(1, 1))
  expect mine.is_open(cell_at(1, 1)) and not mine.is_marked(cell_at(1, 1))
}

test "a rope hangs straight down, until it runs out or meets rock or rubble" {
  expect roped_cells(sketch.dig("H.\n..\n..\n#.")) == 2
  expect roped_cells(sketch.dig("H\n.\n%\n.")) == 1
  expect roped_cells(sketch.dig("H" + "\n.".repeat(30))) == 15
}

test "a hoist that's switched off lifts nothing" {
  var mine = sketch.dig("H\n.")
  mine.fit(cell_at(0, 1), Fitting { kind: :hoist, is_on: false })
  expect roped_cells(mine) == 0
}

test "only a pump that's on has a hose, which hangs as a rope does" {
  var mine = sketch.dig("PPPH\n..%.\n.#..")
  sketch.switch_off(edit mine, cell_at(0, 1))
  expect mine.hoses() == [[cell_at(1, 1), cell_at(1, 2)], [cell_at(2, 1)]]
}
