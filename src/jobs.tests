import ./geology { Geology }
import ./grid { cell_at }
import ./sketch

fn mine_of(drawing: Str) -> Mine {
  Mine { geology: Geology.uniform(:slate), workings: sketch.dig(drawing) }
}

test "a face goes to the nearest crew, whichever was hired first" {
  expect assign(mine_of(".\n.\n.\n*"), [cell_at(0, 1), cell_at(0, 3)])
    == [:wait(:faces_taken), :dig(cell_at(0, 4))]
}

test "an urgent face comes before a nearer one" {
  expect assign(mine_of(".\n.*\n.\n!"), [cell_at(0, 2)]) == [:walk(cell_at(0, 4), cell_at(0, 3))]
}

test "a crew says whether nothing is marked, or it can't get there" {
  expect assign(mine_of("."), [cell_at(0, 1)]) == [:wait(:nothing_marked)]
  expect assign(mine_of(".\n#\n*"), [cell_at(0, 1)]) == [:wait(:out_of_reach)]
}

test "a crew won't go through danger to a face, and says where the danger is" {
  var mine = mine_of(".\n....*")
  mine.water.seep(cell_at(1, 2), 9000)
  expect assign(mine, [cell_at(0, 1)])
    == [:wait(:unsafe(Danger { hazard: :water, at: cell_at(1, 2), reading: 90 }))]
}

test "a crew takes a long way round that's safe" {
  var mine = mine_of(".#.\n...\n##*")
  mine.water.seep(cell_at(1, 2), 5000)
  expect assign(mine, [cell_at(0, 2)]) == [:walk(cell_at(2, 3), cell_at(0, 1))]
}

test "a crew stays at a face that it wouldn't set out for" {
  var mine = mine_of(".\n..*")
  mine.water.seep(cell_at(1, 2), 3500)
  expect assign(mine, [cell_at(1, 2)]) == [:dig(cell_at(2, 2))]
  expect assign(mine, [cell_at(0, 2)])[0] is some(:wait(:unsafe(_)))
}
