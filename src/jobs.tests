import ./grid { cell_at }
import ./sketch { mine_of }

fn free(column: Int, row: Int) -> Hand { Hand { at: cell_at(column, row) } }

test "a face goes to the nearest crew, whichever was hired first" {
  expect assign(mine_of(".\n.\n.\n*"), [free(0, 1), free(0, 3)])
    == [:wait(:faces_taken), :dig(cell_at(0, 4))]
}

test "an urgent face comes before a nearer one" {
  expect assign(mine_of(".\n.*\n.\n!"), [free(0, 2)]) == [:walk(cell_at(0, 4), cell_at(0, 3))]
}

test "a crew says whether nothing is marked, or it can't get there" {
  expect assign(mine_of("."), [free(0, 1)]) == [:wait(:nothing_marked)]
  expect assign(mine_of(".\n#\n*"), [free(0, 1)]) == [:wait(:out_of_reach)]
}

test "a crew won't go through danger to a face, and says where the danger is" {
  var mine = mine_of(".\n....*")
  mine.water.seep(cell_at(1, 2), 9000)
  expect assign(mine, [free(0, 1)])
    == [:wait(:unsafe(Danger { hazard: :water, at: cell_at(1, 2), reading: 90 }))]
}

test "a crew takes a long way round that's safe" {
  var mine = mine_of(".#.\n...\n##*")
  mine.water.seep(cell_at(1, 2), 5000)
  expect assign(mine, [free(0, 2)]) == [:walk(cell_at(2, 3), cell_at(0, 1))]
}

test "a crew stays at a face that it wouldn't set out for" {
  var mine = mine_of(".\n..*")
  mine.water.seep(cell_at(1, 2), 3500)
  expect assign(mine, [free(1, 2)]) == [:dig(cell_at(2, 2))]
  expect assign(mine, [free(0, 2)])[0] is some(:wait(:unsafe(_)))
}

test "a crew that's walking to a face gives it up only for what it would withdraw from" {
  (face, stand, way) = (cell_at(3, 2), cell_at(2, 2), cell_at(1, 2))
  hand = Hand { ..free(0, 2), heading_for: face }
  var mine = mine_of(".\n...*")
  mine.water.seep(stand, 3999)
  expect assign(mine, [hand]) == [:walk(face, way)]

  pool = each(stand, way)
  mine.water.seep(pool, 4000 - mine.water.levels[pool])
  expect assign(mine, [hand]) == [:wait(:unsafe(Danger { hazard: :water, at: pool, reading: 40 }))]
}

test "a crew that's walking to a face still takes a better one, if it would set out for that" {
  (far, near, stand) = (cell_at(3, 2), cell_at(1, 3), cell_at(1, 2))
  hand = Hand { ..free(0, 2), heading_for: far }
  var mine = mine_of(".\n...*\n#*")
  expect assign(mine, [hand]) == [:walk(near, stand)]
  mine.water.seep(stand, 3000)
  expect assign(mine, [hand]) == [:walk(far, stand)]
}

test "a posted crew's reasons speak only of its post" {
  // The face at the left is urgent, and is in reach and safe, but it's outside the post.
  (hand, pool) = (Hand { ..free(1, 1), post: cell_at(7, 1) }, cell_at(3, 1))
  expect assign(mine_of("!."), [hand]) == [:wait(:nothing_marked)]
  expect assign(mine_of("!.\n####*"), [hand]) == [:wait(:out_of_reach)]

  var mine = mine_of("!.#.\n###*")
  expect assign(mine, [hand]) == [:walk(cell_at(3, 2), cell_at(1, 0))]
  mine.water.seep(pool, 5000)
  expect assign(mine, [hand]) == [:wait(:unsafe(Danger { hazard: :water, at: pool, reading: 50 }))]
}

test "a posted crew may stand outside its post, to dig a face inside it" {
  expect assign(mine_of("!.*"), [Hand { ..free(1, 1), post: cell_at(7, 1) }])
    == [:dig(cell_at(2, 1))]
}

fn posted(column: Int, row: Int) -> Hand {
  Hand { ..free(column, row), post: cell_at(column, row) }
}

test "a second crew joins a face just when either of the two is posted" {
  (first, second) = (each(free(0, 1), posted(0, 1)), each(free(0, 1), posted(0, 1)))
  dig: Assignment = :dig(cell_at(0, 2))
  is_shared = first.post is not none or second.post is not none
  expect assign(mine_of(".\n*"), [first, second])
    == [dig, if is_shared { dig } else { :wait(:faces_taken) }]
}

test "crews take a face each before any two share, even an urgent one" {
  expect assign(mine_of(".!\n.\n*"), [posted(0, 1), posted(0, 1)])
    == [:dig(cell_at(1, 1)), :walk(cell_at(0, 3), cell_at(0, 2))]
}

test "a crew joins an urgent face before a nearer one, and the nearest crew gets the place" {
  (upper, lower) = (cell_at(1, 1), cell_at(0, 4))
  mine = mine_of(".*\n.\n.\n!")
  expect assign(mine, [posted(0, 1), posted(0, 3), free(0, 1)])
    == [:dig(upper), :dig(lower), :walk(lower, cell_at(0, 2))]
  expect assign(mine, [posted(0, 1), posted(0, 3), free(0, 0), free(0, 1), free(0, 2)])
    == [:dig(upper), :dig(lower), :wait(:faces_taken), :dig(upper), :walk(lower, cell_at(0, 3))]
}

test "a crew won't set out to join another in conditions that it wouldn't go to alone" {
  var mine = mine_of(".\n..*")
  mine.water.seep(cell_at(1, 2), 3500)
  expect assign(mine, [posted(1, 2), posted(0, 2)])[1] is some(:wait(:unsafe(_)))
}
