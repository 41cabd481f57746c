// Draws the mine, in one of five views. Each can be read without color too.
import extra/tui { Frame, Style }
import ./air { Airflow }
import ./calendar
import ./crew { Crew }
import ./crew_words
import ./game { Game }
import ./geology { Rock }
import ./grid { Cell, cell_at, column_of, height, is_surface, row_of, width }
import ./hazards { comfortable, inviting, safe }
import ./mishaps
import ./posts
import ./power { Speeds }
import ./workings { Fitting, Mark }

pub table Lens | title: Str | legend: Str {
  mine         | "Mine"     | "◆ ore  + marked  @ crew  ▙▟ cart"
  air          | "Air"      | "→→ strong  → weak  · still  x foul"
  water        | "Water"    | "│ hose  ▄ unsafe  █ impassable"
  heat         | "Heat"     | "°C. Crews slow at 29, leave at 36"
  ore          | "Ore"      | "║ hoist rope  • busy  o tubs"
}

// The columns at the left that show the depth.
const gutter = 5

// Flows, in cubic meters a second, that get one arrow and two.
const weak_flow = 2.0
const strong_flow = 25.0

// A cell is drawn as `glyph`, which is two columns wide, and padded with `fill` on a wide terminal.
data Look {
  glyph: Text,
  fill: Str = " ",
  color: u8 = 255,
  background: u8 = 16,
  bold: Bool = false,
  underline: Bool = false,
}

type Scene {
  game: read Game,
  crews: [Crew],
  lens: Lens,
  post: Cell?,
  airflow: Airflow,
  ropes: List<Bool>,
  hoses: List<List<Cell>>,
  speeds: Speeds,
}

fn cell_width_for(columns: Int) -> Int { ((columns - gutter) / width).clamp(2, 6) }

// How many of these columns the cutaway fills.
pub fn columns_used(columns: Int) -> Int { min(columns, gutter + width * cell_width_for(columns)) }

// `post` is the chosen crew's, if it has one.
pub fn draw(
  edit frame: Frame,
  game: Game,
  crews: [Crew],
  lens: Lens,
  cursor: Cell,
  post: Cell? = none,
) {
  speeds = game.speeds()
  scene = Scene {
    game,
    crews,
    lens,
    post,
    airflow: game.mine.airflow(speeds),
    ropes: game.mine.workings.ropes(),
    hoses: game.mine.workings.hoses(),
    speeds,
  }

  cell_width = cell_width_for(frame.columns)
  columns = ((frame.columns - gutter) / cell_width).clamp(0, width)
  rows = min(frame.rows, height)
  left = (column_of(cursor) - columns / 2).clamp(0, width - columns)
  top = (row_of(cursor) - rows / 2).clamp(0, height - rows)

  for y in 0..rows {
    is_level = top + y == row_of(cursor)
    if is_level or (top + y) % 5 == 0 {
      depth = "{(top + y) * grid.meters_per_row}".pad_start(gutter - 1)
      frame.put(0, y, depth, Style { bold: is_level, dim: not is_level })
    }

    for x in 0..columns {
      cell = cell_at(left + x, top + y)
      paint(edit frame, gutter + x * cell_width, y, cell_width, scene.look(cell), cell == cursor)
    }
  }
}

fn paint(edit frame: Frame, x: Int, y: Int, cell_width: Int, look: Look, has_cursor: Bool) {
  padding = cell_width - 2
  text = look.fill.repeat(padding / 2) + look.glyph + look.fill.repeat(padding - padding / 2)
  frame.put(
    x,
    y,
    text,
    if has_cursor {
      Style {
        color: :numbered(231),
        background: :numbered(16),
        reverse: true,
        bold: true,
        underline: look.underline,
      }
    } else {
      Style {
        color: :numbered(look.color),
        background: :numbered(look.background),
        bold: look.bold,
        underline: look.underline,
      }
    },
  )
}

// A post is underlined, and dotted wherever that hides nothing: on bare rock and on the sky.
fn Scene.look(self, cell: Cell) -> Look {
  var look = @usual_look(cell)
  if @post is none or not posts.allows(@post, cell) { return look }
  tile = @game.mine.workings.tiles[cell]
  is_bare = tile.ground is :solid and tile.mark is :unmarked
  if is_bare or (is_surface(cell) and @occupant(cell) is none) {
    look.glyph = ":{look.glyph.char_list()[1]}"
  }

  Look { ..look, underline: true }
}

fn Scene.usual_look(self, cell: Cell) -> Look {
  if not @game.mine.workings.is_open(cell) { return @rock_look(cell) }
  backdrop = if is_surface(cell) { @sky_look() } else { @tunnel_look(cell) }
  (glyph, color) = @occupant(cell) else return backdrop
  is_wet = @lens is :mine | :water and @game.mine.water.percent_full(cell) > comfortable.water
  Look {
    glyph,
    color,
    background: if is_wet { 18 } else if is_surface(cell) { backdrop.background } else { 16 },
    bold: true,
  }
}

table natural_look(rock: Rock) -> Look {
  :soil    => Look { glyph: "░░", fill: "░", color: 130, background: 94 }
  :slate   => Look { glyph: "░░", fill: "░", color: 241, background: 238 }
  :granite => Look { glyph: "▒▒", fill: "▒", color: 138, background: 240 }
  :aquifer => Look { glyph: "░≈", fill: "░", color: 67, background: 24 }
  :vein    => Look { glyph: "◆◆", fill: "░", color: 215, background: 130 }
  :lode    => Look { glyph: "◈◈", fill: "░", color: 229, background: 166 }
}

table fall_glyph(mark: Mark) -> Str {
  :urgent   => "%!"
  :normal   => "%+"
  :unmarked => "%%"
}

fn Scene.rock_look(self, cell: Cell) -> Look {
  rock: Rock = if @game.is_worked_out(cell) { :slate } else { @game.mine.geology.rock(cell) }
  tile = @game.mine.workings.tiles[cell]
  if tile.ground is :rubble {
    return Look { glyph: fall_glyph(tile.mark), fill: "%", color: 203, background: 52 }
  }

  var look = natural_look(rock)
  is_featured = match @lens {
    :mine => true
    :water => rock is :aquifer
    :ore => rock.richness > 0
    :air | :heat => false
  }

  if not is_featured { (look.color, look.background) = (239, 236) }
  match tile.mark {
    :unmarked => look
    :normal => Look { glyph: "++", color: 226, background: look.background, bold: true }
    :urgent => Look { glyph: "!!", color: 226, background: look.background, bold: true }
  }
}

fn Scene.sky_look(self) -> Look {
  is_day = calendar.is_daylight(@game.tick)
  Look { glyph: "▁▁", fill: "▁", color: 70, background: if is_day { 25 } else { 17 } }
}

fn Scene.tunnel_look(self, cell: Cell) -> Look {
  match @lens {
    :mine => @water_look(cell) else @rope_look(cell)
    :water => @water_look(cell) else @hose_look(cell)
    :air => @air_look(cell)
    :heat => heat_look(@game.mine.climate.degrees(cell))
    :ore => @traffic_look(cell)
  }
}

// The water view shows even a trickle.
fn Scene.water_look(self, cell: Cell) -> Look? {
  percent = @game.mine.water.percent_full(cell)
  if percent < 5 {
    is_shown = @lens is :water and @game.mine.water.levels[cell] >= 10
    return if is_shown { Look { glyph: "..", color: 39 } } else { none }
  }

  block = if @game.mine.water.is_flooded(cell) {
    "█"
  } else {
    ["▁", "▂", "▃", "▃", "▄", "▅", "▆", "▆"][percent / 10]
  }

  Look { glyph: block.repeat(2), fill: block, color: if percent > safe.water { 27 } else { 39 } }
}

fn Scene.rope_look(self, cell: Cell) -> Look {
  Look { glyph: if @ropes[cell - width] { "║ " } else { "  " }, color: 245 }
}

fn Scene.hose_look(self, cell: Cell) -> Look {
  Look { glyph: if @hoses.any(hose => hose.has(cell)) { "│ " } else { "  " }, color: 159 }
}

fn Scene.air_look(self, cell: Cell) -> Look {
  fresh = @game.mine.climate.percent_fresh(cell)
  flow = @airflow.through(cell)
  arrow = if flow < weak_flow { "·" } else { @airflow.heading(cell).arrow }
  second = if fresh < safe.air { "x" } else if flow >= strong_flow { arrow } else { " " }
  background: u8 = if fresh >= comfortable.air {
    30
  } else if fresh >= inviting.air {
    100
  } else if fresh >= safe.air {
    166
  } else {
    124
  }

  Look { glyph: arrow + second, color: 231, background }
}

fn heat_look(degrees: Int) -> Look {
  background: u8 = if degrees > safe.degrees {
    124
  } else if degrees > inviting.degrees - 2 {
    166
  } else if degrees > comfortable.degrees {
    100
  } else if degrees > 20 {
    29
  } else {
    25
  }

  Look { glyph: "{degrees}", color: 231, background }
}

fn Scene.traffic_look(self, cell: Cell) -> Look {
  carts = @game.traffic[cell] / 100
  (dot, background): (Str, u8) = match carts {
    0 => (" ", 16)
    1..=4 => ("·", 53)
    5..=14 => ("•", 90)
    else => ("●", 127)
  }

  Look { glyph: (if @ropes[cell - width] { "║" } else { dot }) + dot, color: 252, background }
}

// The glyph and color of whatever is most worth seeing in an open cell.
fn Scene.occupant(self, cell: Cell) -> (Text, u8)? {
  if @crews.find_where(crew => crew.at == cell) is some(index) {
    is_shared = @crews.count(crew => crew.at == cell) > 1
    return (if is_shared { "@@" } else { "@{index + 1}" }, crew_words.tone(@crews[index]).color)
  }

  if @game.mine.workings.tiles[cell].fitting is some(fitting) { return @fitting_look(fitting) }
  for trouble in mishaps.current(@game) {
    if trouble == :inrush(cell) { return ("≋≋", 51) }
    if trouble == :gas(cell) { return ("§§", 219) }
  }

  if @lens is not :mine | :ore { return none }
  if @game.ore.carts.filter(cart => cart.at == cell).max_by(cart => cart.copper) is some(cart) {
    return if cart.copper > 0 { ("▙▟", 214) } else { ("└┘", 252) }
  }

  tubs = @game.ore.tubs_at(cell)
  if tubs > 0 {
    (if tubs > 1 { "oo" } else { "o " }, 214)
  } else {
    none
  }
}

// A machine is in lower case if it's off, and red if it's short of power.
fn Scene.fitting_look(self, fitting: Fitting) -> (Text, u8) {
  (glyph, speed): (Text, Int) = match fitting.kind {
    :fan => ("F{fitting.facing.arrow}", @speeds.fans)
    :door => (if fitting.is_on { "D▌" } else { "D/" }, 100)
    :pump => ("P↑", @speeds.pumps)
    :hoist => ("H╗", @speeds.hoists)
  }

  if not fitting.is_on {
    (glyph.lower_ascii(), 248)
  } else {
    (glyph, if speed < 100 { 210 } else { 159 })
  }
}
