import ./grid { Direction, cell_at, neighbor }
import ./sketch { game_in, game_of, tangled_mine }
import ./workings { Workings }

test "two fans that blow against each other aren't said to have no way round" {
  line = inspect(game_of("v#v\n..."), cell_at(0, 1), :air)
  expect line.contains("air 100% fresh, fans opposed")
}

// Whether the air that a fan blows can get back to it through the cells that are allowed.
fn has_way_round(fan: Cell, facing: Direction, is_allowed: fn(Cell) -> Bool) -> Bool {
  outlet = neighbor(fan, facing) else return false
  if not is_allowed(outlet) { return false }
  var reached: List<Cell> = [outlet], done = 0
  while done < reached.size {
    for next in Direction.all.filter_map(direction => neighbor(reached[done], direction)) {
      if next == fan and done > 0 { return true }
      if next != fan and is_allowed(next) { reached.push_unique(next) }
    }

    done += 1
  }

  false
}

test "in any tunnels, the reason that a fan gives for moving no air is true" (
  bytes: [u8; 64],
  depth: u8,
) {
  // Beside the tangle, two shafts with a fan each meet at the bottom.
  var game = Game { ..game_in(tangled_mine(bytes)), generated_power: 600 }
  edit tunnels = game.mine.workings
  bottom = 2 + depth % 7
  tunnels.open_up(cell_at(11, bottom))
  for column in [10, 12] {
    for row in 1..=bottom { tunnels.open_up(cell_at(column, row)) }
    tunnels.fit(cell_at(column, 1), Fitting { kind: :fan, facing: each(:down, :up) })
  }

  dug = game.mine.workings
  for cell, tile in dug.tiles {
    some(Fitting { kind: :fan, facing, .. }) = tile.fitting else continue
    line = inspect(game, cell, :air)
    if has_way_round(cell, facing, at => dug.is_dug(at) and dug.active(at, :door) is none) {
      expect not line.contains("no way round")
    }

    if not has_way_round(cell, facing, at => dug.is_dug(at)) {
      expect not line.contains("fans opposed")
    }
  }
}
