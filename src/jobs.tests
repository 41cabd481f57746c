import ./crew { Crew }
import ./duties
import ./game { Game }
import ./grid { cell_at }
import ./play { tick_at }
import ./player { Player, down, left, right, up }
import ./referee { Command, expect_true_reasons, give_command, tangled_game }
import ./sketch { mine_of, place, shaft_at }

fn free(column: Int, row: Int) -> Hand { Hand { at: cell_at(column, row) } }

// Choosing a face

test "a face goes to the nearest crew, whichever was hired first" {
  expect assign(mine_of(".\n.\n.\n*"), [free(0, 1), free(0, 3)])
    == [:wait(:faces_taken), :dig(cell_at(0, 4))]
}

test "an urgent face comes before a nearer one" {
  expect assign(mine_of(".\n.*\n.\n!"), [free(0, 2)]) == [:walk(cell_at(0, 4), cell_at(0, 3))]
}

test "a crew says whether nothing is marked, or it can't get there" {
  expect assign(mine_of("."), [free(0, 1)]) == [:wait(:nothing_marked)]
  expect assign(mine_of(".\n#\n*"), [free(0, 1)]) == [:wait(:out_of_reach)]
}

test "a crew won't go through danger to a face, and says where the danger is" {
  var mine = mine_of(".\n....*")
  mine.water.seep(cell_at(1, 2), 9000)
  expect assign(mine, [free(0, 1)])
    == [:wait(:unsafe(Danger { hazard: :water, at: cell_at(1, 2), reading: 90 }))]
}

test "a crew takes a long way round that's safe" {
  var mine = mine_of(".#.\n...\n##*")
  mine.water.seep(cell_at(1, 2), 5000)
  expect assign(mine, [free(0, 2)]) == [:walk(cell_at(2, 3), cell_at(0, 1))]
}

test "a crew stays at a face that it wouldn't set out for" {
  var mine = mine_of(".\n..*")
  mine.water.seep(cell_at(1, 2), 3500)
  expect assign(mine, [free(1, 2)]) == [:dig(cell_at(2, 2))]
  expect assign(mine, [free(0, 2)])[0] is some(:wait(:unsafe(_)))
}

test "a crew that won't go to a face waits where it is, and uses air there" {
  var game = sketch.gallery_game()
  game.crews.push(Crew { name: "Pascoe", at: sketch.gallery_mouth })
  game.mine.workings.mark(sketch.gallery_end + 1, :normal)
  for cell in sketch.gallery_mouth + 8..=sketch.gallery_end { game.mine.water.seep(cell, 9000) }
  var deserted = Game { ..game, crews: [] }
  for _ in 0..3 {
    game.step()
    deserted.step()
  }

  Crew { at, duty, .. } = game.crews[0]
  expect at == sketch.gallery_mouth and duty is :idle(:unsafe(_))
  expect game.mine.climate.percent_fresh(at) < deserted.mine.climate.percent_fresh(at)
}

// Keeping to the face that it's walking to

test "a crew that's walking to a face gives it up only for what it would withdraw from" {
  (face, stand, way) = (cell_at(3, 2), cell_at(2, 2), cell_at(1, 2))
  hand = Hand { ..free(0, 2), heading_for: face }
  var mine = mine_of(".\n...*")
  mine.water.seep(stand, 3999)
  expect assign(mine, [hand]) == [:walk(face, way)]

  pool = each(stand, way)
  mine.water.seep(pool, 4000 - mine.water.levels[pool])
  expect assign(mine, [hand]) == [:wait(:unsafe(Danger { hazard: :water, at: pool, reading: 40 }))]
}

test "a crew that's walking to a face still takes a better one, if it would set out for that" {
  (far, near, stand) = (cell_at(3, 2), cell_at(1, 3), cell_at(1, 2))
  hand = Hand { ..free(0, 2), heading_for: far }
  var mine = mine_of(".\n...*\n#*")
  expect assign(mine, [hand]) == [:walk(near, stand)]
  mine.water.seep(stand, 3000)
  expect assign(mine, [hand]) == [:walk(far, stand)]
}

test "a crew that has set out for a face doesn't turn back when the air there drops below 60%" {
  var player = Player.new()
  player.press(down.repeat(2) + "u" + left.repeat(9) + "u" + down.repeat(3) + "t" + right.repeat(9))
  player.press("tu" + down.repeat(10) + "u" + up.repeat(11) + right.repeat(3) + "v")
  face = shaft_at(260)
  expect player.unpause_until(tick_at(4, "22:30")).contains("Day 4/180 22:30")
  for time in ["22:30", "22:40"] {
    player.unpause_until(tick_at(4, time))
    expect player.app.game.crews[1].duty == :walking(face)
  }

  player.unpause_until(tick_at(4, "22:50"))
  okafor = player.app.game.crews[1]
  expect okafor.duty == :digging(face)
  expect player.app.game.mine.climate.percent_fresh(okafor.at) == 58
  player.unpause_until(tick_at(5, "14:40"))
  expect not player.app.game.mine.workings.is_open(face)
  player.unpause_until(tick_at(5, "14:50"))
  expect player.app.game.mine.workings.is_open(face)
}

test "in any tunnels, however the water rises and falls, no crew turns back without cause" (
  bytes: [u8; 64],
  starts: [u8; 3],
  marks: [(u8, Bool); 4],
  command: Command,
  tides: [[u8; 64]; 8],
) {
  var game = tangled_game(bytes, [0; 8], starts, :slate)
  for (number, is_urgent) in marks {
    game.mine.workings.mark(place(number), if is_urgent { :urgent } else { :normal })
  }

  give_command(edit game, command)
  for tide in tides {
    // The depths are from 20% to 41%, which takes in the limits for setting out and for
    // withdrawing.
    for number, depth in tide {
      cell = place(u8(number))
      game.mine.water.pump(cell, 10_000)
      if game.mine.workings.is_open(cell) {
        game.mine.water.seep(cell, 2000 + Int(depth) % 22 * 100)
      }
    }

    expect_true_reasons(game)
    game.crews = duties.step(game.crews, game.mine, game.ore)
  }
}

// Posts, and sharing a face

test "a posted crew's reasons speak only of its post" {
  // The face at the left is urgent, and is in reach and safe, but it's outside the post.
  (hand, pool) = (Hand { ..free(1, 1), post: cell_at(7, 1) }, cell_at(3, 1))
  expect assign(mine_of("!."), [hand]) == [:wait(:nothing_marked)]
  expect assign(mine_of("!.\n####*"), [hand]) == [:wait(:out_of_reach)]

  var mine = mine_of("!.#.\n###*")
  expect assign(mine, [hand]) == [:walk(cell_at(3, 2), cell_at(1, 0))]
  mine.water.seep(pool, 5000)
  expect assign(mine, [hand]) == [:wait(:unsafe(Danger { hazard: :water, at: pool, reading: 50 }))]
}

test "a posted crew may stand outside its post, to dig a face inside it" {
  expect assign(mine_of("!.*"), [Hand { ..free(1, 1), post: cell_at(7, 1) }])
    == [:dig(cell_at(2, 1))]
}

fn posted(column: Int, row: Int) -> Hand {
  Hand { ..free(column, row), post: cell_at(column, row) }
}

test "a second crew joins a face just when either of the two is posted" {
  (first, second) = (each(free(0, 1), posted(0, 1)), each(free(0, 1), posted(0, 1)))
  dig: Assignment = :dig(cell_at(0, 2))
  is_shared = first.post is not none or second.post is not none
  expect assign(mine_of(".\n*"), [first, second])
    == [dig, if is_shared { dig } else { :wait(:faces_taken) }]
}

test "crews take a face each before any two share, even an urgent one" {
  expect assign(mine_of(".!\n.\n*"), [posted(0, 1), posted(0, 1)])
    == [:dig(cell_at(1, 1)), :walk(cell_at(0, 3), cell_at(0, 2))]
}

test "a crew joins an urgent face before a nearer one, and the nearest crew gets the place" {
  (upper, lower) = (cell_at(1, 1), cell_at(0, 4))
  mine = mine_of(".*\n.\n.\n!")
  expect assign(mine, [posted(0, 1), posted(0, 3), free(0, 1)])
    == [:dig(upper), :dig(lower), :walk(lower, cell_at(0, 2))]
  expect assign(mine, [posted(0, 1), posted(0, 3), free(0, 0), free(0, 1), free(0, 2)])
    == [:dig(upper), :dig(lower), :wait(:faces_taken), :dig(upper), :walk(lower, cell_at(0, 3))]
}

test "a crew won't set out to join another in conditions that it wouldn't go to alone" {
  var mine = mine_of(".\n..*")
  mine.water.seep(cell_at(1, 2), 3500)
  expect assign(mine, [posted(1, 2), posted(0, 2)])[1] is some(:wait(:unsafe(_)))
}
