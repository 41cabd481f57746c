fn rows_of(geology: Geology, rock: Rock) -> List<Int> {
  List
    .filled_by(cell_count, cell => cell)
    .filter(cell => geology.rock(cell) == rock)
    .map(cell => row_of(cell))
}

test "every claim has a shallow vein, four deeper ones and the lode below them all" (seed: Int) {
  geology = Geology.generate(seed)
  expect geology.rock(cell_at(first_vein_column, first_vein_row)) == :vein
  expect rows_of(geology, :vein).size == 16 + 4 * 22
  expect rows_of(geology, :lode).size == 39
  expect rows_of(geology, :vein).all(row => row < 50)
  expect rows_of(geology, :lode).all(row => row > 50)
}

test "the seed decides the geology" {
  expect Geology.generate(1) == Geology.generate(1)
  expect Geology.generate(1) != Geology.generate(2)
}

test "deeper rock is richer, harder, hotter and wetter" {
  geology = Geology.uniform(:vein)
  row = each(1..height - 12)
  (upper, lower) = (cell_at(0, row), cell_at(0, row + 12))
  expect geology.grade(lower) > geology.grade(upper)
  expect geology.effort(lower) > geology.effort(upper)
  expect geology.seepage(lower) > geology.seepage(upper)
  expect rock_temperature(lower) > rock_temperature(upper)
}
