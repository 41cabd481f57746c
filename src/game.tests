import ./calendar { ticks_per_day }
import ./crew_words { explain }
import ./geology { first_vein_column, first_vein_row }
import ./play { Playable }

test "a marked cell of ore is dug, hauled and sold" {
  var game = Game.new(1)
  face = cell_at(first_vein_column, first_vein_row)
  game.mine.workings.mark(face, :normal)
  game.run_ticks(3 * ticks_per_day)
  expect game.mine.workings.is_open(face) and game.ore.sold == 600
  expect game.traffic[cell_at(shaft_column, 2)] > 0
  expect game.crews.all(each => each.duty == :idle(:nothing_marked))
}

test "one shaft can't give enough air to work out the first vein" {
  var game = Game.new(1)
  for cell in 0..8 * grid.width {
    if game.ore.unmined[cell] > 0 { game.mine.workings.mark(cell, :normal) }
  }

  game.run_ticks(20 * ticks_per_day)
  expect 2000 < game.ore.sold < 8000
  expect game.crews.all(each => explain(each, game.mine).contains("bad air"))
}

test "each crew is paid at midnight, and the day's traffic fades" {
  var game = Game.new(1)
  game.crews.push(Crew { name: "Rojas", at: shaft_head })
  game.traffic[shaft_head] = 800
  game.run_ticks(ticks_per_day)
  expect game.accounts.yesterday.wages == 3 * 450 and game.traffic[shaft_head] == 400
}
