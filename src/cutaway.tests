import ./game { shaft_head }
import ./geology { Geology }
import ./sketch { crews_at, game_of }

// The first three cells of the three rows under the surface.
fn corner(game: Game, lens: Lens) -> List<Text> {
  var frame = Frame.new((gutter + 6, 4))
  draw(edit frame, game, game.crews, lens, cell_at(0, 0))
  frame.text().lines()[1..4].map(line => line[gutter..].trim_end())
}

test "each view shows its own side of the same mine" {
  var game = game_of("v#H\n...\n*%!", :slate)
  game.crews = crews_at([shaft_head, cell_at(0, 2)])
  game.mine.water.seep(cell_at(1, 2), 4500)
  game.traffic[cell_at(1, 2)] = 700
  expect corner(game, :mine) == ["F↓░░H╗", "@2▄▄║", "++%!!!"]
  expect corner(game, :air) == ["F↓░░H╗", "@2→→↑↑", "++%!!!"]
  expect corner(game, :water) == ["F↓░░H╗", "@2▄▄", "++%!!!"]
  expect corner(game, :heat) == ["F↓░░H╗", "@21212", "++%!!!"]
  expect corner(game, :ore) == ["F↓░░H╗", "@2••║", "++%!!!"]
}

test "the cursor is in sight at any size that has room for a cell" (
  cursor: Cell,
  columns: u8,
  rows: u8,
) {
  var frame = Frame.new((columns, rows))
  draw(edit frame, Game.new(1), [], :mine, cursor)
  has_cursor = frame.runs().any(row => row.any(run => run.style.reverse))
  expect has_cursor == (columns >= gutter + 2 and rows >= 1)
}

test "the water view shows a pump's hose, and crews in one cell are drawn together" {
  var game = game_of("P##\n.##\n.##", :slate)
  game.crews = crews_at([cell_at(0, 3); 2])
  expect corner(game, :water) == ["P↑░░░░", "│ ░░░░", "@@░░░░"]
}

test "any cell that takes a mark shows which it has, in every view and without color" (
  rock: Rock,
  is_fall: Bool,
  has_cursor: Bool,
  cell_width: u8,
) {
  var game = game_of(if is_fall { "%" } else { "#" }, :slate)
  game.mine.geology = Geology.uniform(rock)
  cell = cell_at(0, 1)
  for lens in Lens.all {
    var pictures = Set<Text>()
    for mark in Mark.all {
      game.mine.workings.mark(cell, mark)
      var frame = Frame.new((gutter + width * (2 + cell_width % 5), 3))
      draw(edit frame, game, [], lens, if has_cursor { cell } else { cell + 1 })
      pictures.add(frame.text())
    }

    expect pictures.size == Mark.all.size
  }
}

test "in every view, a post shows without color on just its own cells, and hides nothing" (
  column: u8,
  row: u8,
) {
  var game = game_of("v#H\n...\n*%!", :slate)
  game.crews = crews_at([shaft_head, cell_at(0, 2)])
  post = cell_at(column % width, row % 12)
  for lens in Lens.all {
    var plain = Frame.new((gutter + 2 * width, 20)), posted = Frame.new((gutter + 2 * width, 20))
    draw(edit plain, game, game.crews, lens, 0)
    draw(edit posted, game, game.crews, lens, 0, post)
    (before, after) = (plain.text().lines(), posted.text().lines())
    for y, runs in posted.runs() {
      underlines = runs.flat_map(run => run.text.char_list().map(_ => run.style.underline))
      (was, now) = (before[y].char_list(), after[y].char_list())
      for x in 0..width {
        at = gutter + 2 * x
        is_in = (x - column_of(post)).abs() <= 5 and (y - row_of(post)).abs() <= 5
        is_bare = was[at] is '░' | '▁'
        expect underlines[at] == is_in and now[at + 1] == was[at + 1]
        expect now[at] == if is_in and is_bare { ':' } else { was[at] }
      }
    }
  }
}

test "in every view, rock whose ore was worked out looks just like slate" {
  var barren = game_of("#", :slate), worked = game_of("#", each(:vein, :lode))
  cell = cell_at(0, 1)
  expect corner(worked, :mine) != corner(barren, :mine)

  for _ in 0..4 {
    worked.ore.fill_tub(cell, worked.mine.geology.grade(cell), cell_at(30, 0))
  }

  lens = each(Lens.all)
  looks = [barren, worked].map(game => {
    var frame = Frame.new((gutter + 2, 2))
    draw(edit frame, game, [], lens, 0)
    frame.runs()
  })

  expect looks[0] == looks[1]
}
