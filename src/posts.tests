import ./grid { cell_at }

fn cells_in(post: Cell) -> Int {
  List.filled_by(cell_count, cell => allows(post, cell)).count(is_in => is_in)
}

test "a post is eleven cells square, and ends at the edge of the map" {
  expect cells_in(cell_at(20, 20)) == 11 * 11
  expect cells_in(cell_at(0, 0)) == 6 * 6 and cells_in(cell_at(35, 59)) == 6 * 6
  expect allows(cell_at(20, 20), cell_at(25, 15)) and not allows(cell_at(35, 20), cell_at(0, 21))
}
