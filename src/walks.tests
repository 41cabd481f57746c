import ./grid { cell_at }
import ./sketch

fn walks_to(goal: Cell, drawing: Str) -> Walks {
  mine = sketch.dig(drawing)
  Walks.toward([goal], List.filled_by(cell_count, cell => mine.is_open(cell)))
}

test "a walk takes the shortest way round" {
  walks = walks_to(cell_at(0, 3), ".#.\n%#.\n...")
  expect walks.steps(cell_at(0, 1)) == 8 and walks.next_step(cell_at(0, 1)) == cell_at(0, 0)
}

test "a cell that's cut off has no walk" {
  walks = walks_to(cell_at(0, 0), ".\n%\n.\n.")
  expect walks.steps(cell_at(0, 4)) is none and walks.next_step(cell_at(0, 4)) is none
}

test "it's possible to step out of a cell that can't be entered" {
  expect walks_to(cell_at(0, 0), ".\n%\n.").next_step(cell_at(0, 2)) == cell_at(0, 1)
}
