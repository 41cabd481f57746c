// Sets up small mines and games for tests.
import ./crew { Crew }
import ./game { Game, crew_names, shaft_head }
import ./geology { Geology, Rock, shaft_column }
import ./grid { Cell, Direction, cell_at, cell_count }
import ./mine { Mine }
import ./ore { Ore }
import ./workings { Fitting, Workings }

fn fan(facing: Direction) -> Fitting { Fitting { kind: :fan, facing } }

// The drawing's first line is row 1, just under the surface. `#` is rock, `.` a tunnel, `*` marked
// rock, `!` urgent rock, `%` rubble, `D` a door, `P` a pump, `H` a hoist, and `v>^<` are fans.
pub fn dig(drawing: Str) -> Workings {
  var mine = Workings.new()
  for index, line in drawing.lines() {
    for column, symbol in line.bytes {
      cell = cell_at(column, index + 1)
      if symbol is not '#' | '*' | '!' { mine.open_up(cell) }
      match symbol {
        '#' | '.' => {}
        '*' => mine.mark(cell, :normal)
        '!' => mine.mark(cell, :urgent)
        '%' => mine.collapse(cell)
        'D' => mine.fit(cell, Fitting { kind: :door })
        'P' => mine.fit(cell, Fitting { kind: :pump })
        'H' => mine.fit(cell, Fitting { kind: :hoist })
        'v' => mine.fit(cell, fan(:down))
        '>' => mine.fit(cell, fan(:right))
        '^' => mine.fit(cell, fan(:up))
        '<' => mine.fit(cell, fan(:left))
        else => panic("unknown symbol in a drawing")
      }
    }
  }

  mine
}

// Digs a tangle of tunnels, 8 cells wide and 8 deep, from generated bytes.
pub fn tangle(bytes: [u8; 64]) -> Workings {
  symbols = "......#.#.#.#D%v>^<."
  var drawing = ""
  for index, byte in bytes {
    drawing.push(symbols[(Int(byte) + index * 7) % symbols.size])
    if index % 8 == 7 { drawing.add("\n") }
  }

  dig(drawing)
}

// The cell of a tangle that a generated number picks.
pub fn place(number: u8) -> Cell { cell_at(number % 8, number / 8 % 8 + 1) }

// A mine that's all of one rock. Granite has no ore, and no water seeps from it.
pub fn mine_of(drawing: Str, rock: Rock = :granite) -> Mine {
  Mine { geology: Geology.uniform(rock), workings: dig(drawing) }
}

pub fn tangled_mine(bytes: [u8; 64], rock: Rock = :granite) -> Mine {
  Mine { geology: Geology.uniform(rock), workings: tangle(bytes) }
}

// A game with no crews or carts.
pub fn game_in(take mine: Mine) -> Game { Game { seed: 1, ore: Ore.survey(mine.geology), mine } }

pub fn game_of(drawing: Str, rock: Rock = :granite) -> Game { game_in(mine_of(drawing, rock)) }

// A crew in each cell: Pascoe's, then Okafor's, and so on.
pub fn crews_at(cells: [Cell]) -> List<Crew> {
  List.filled_by(cells.size, index => Crew { name: crew_names[index], at: cells[index] })
}

// Switches off the machine in this cell, or opens its door, if it has one.
pub fn switch_off(edit mine: Workings, cell: Cell) {
  if mine.tiles[cell].fitting is some(fitting) {
    mine.fit(cell, Fitting { ..fitting, is_on: false })
  }
}

// The cell at this depth, straight under the shaft head.
pub fn shaft_at(meters: Int) -> Cell { cell_at(shaft_column, meters / 20) }

// In a new campaign, where the level leaves the shaft, and the sump below that.
pub const junction = shaft_at(80)
pub const foot = shaft_at(100)

// A new campaign, with its shaft dug down to this row.
pub fn with_shaft_to(last_row: Int) -> Game {
  var game = Game.new(1)
  for row in 1..=last_row { game.mine.workings.open_up(cell_at(shaft_column, row)) }
  game
}

// The first cell of the gallery in `gallery_game`, and the last.
pub const gallery_mouth = cell_at(shaft_column + 1, 10)
pub const gallery_end = gallery_mouth + 19

// A new campaign with no crews, its shaft dug to 200 m and a gallery running right from its foot.
pub fn gallery_game(last: Cell = gallery_end) -> Game {
  var game = Game { ..with_shaft_to(10), crews: [] }
  for cell in gallery_mouth..=last { game.mine.workings.open_up(cell) }
  game
}

pub const far_end = gallery_mouth + 4

// Pascoe's crew is at the far end of a gallery of five cells, and Okafor's at the shaft head.
pub fn short_gallery() -> Game {
  Game { ..gallery_game(far_end), crews: crews_at([far_end, shaft_head]) }
}

// A new campaign that has sold this many kilograms, owes this much and has this much cash.
pub fn game_with_books(sold: Int, debt: Int, cash: Int) -> Game {
  var game = Game.new(1)
  for face in reverse 0..cell_count {
    if game.ore.sold == sold or game.ore.unmined[face] == 0 { continue }
    game.ore.fill_tub(face, sold - game.ore.sold, shaft_head)
    game.ore.load(0)
    game.ore.sell(0)
  }

  game.accounts.refund(150_000)
  while game.accounts.debt > debt { _ = game.accounts.repay() }
  game.accounts.charge(game.accounts.cash)
  if cash < 0 { game.accounts.charge(-cash) } else { game.accounts.refund(cash) }
  game
}
