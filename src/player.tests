// Plays games for tests by the keys, and reads the screen. A Session runs the view with no
// terminal.
import extra/term_ui as ui
import ./app { App }
import ./game { Game }
import ./grid { Cell }
import ./play { tick_at }
import ./sketch { shaft_at }
import ./view

pub const down = "\x1b[B"
pub const up = "\x1b[A"
pub const left = "\x1b[D"
pub const right = "\x1b[C"
pub const shift_down = "\x1b[1;2B"
pub const page_up = "\x1b[5~"
pub const page_down = "\x1b[6~"
pub const escape = "\x1b[27u"

pub data Player { app: App, session: ui.Session }

// A new campaign with seed 1, at 80x24, with the guide closed.
pub fn Player.new() -> Player { Player.of(Game.new(1)) }

pub fn Player.of(take game: Game) -> Player {
  Player { app: App { game }, session: ui.Session.new((80, 24)) }
}

// Returns the text on the screen after these keys are typed.
pub fn Player.press(edit self, keys: Str) -> ignorable Text {
  @session.send_keys(keys)
  edit app = @app
  @session.render((edit provider) => with ui.View = edit provider { view.show(edit app) }).text()
}

pub fn Player.wait_beats(edit self, beats: Int) {
  for _ in 0..beats {
    @session.advance(@app.speed.period)
    @press("")
  }
}

// Starts the clock, and leaves it paused on this tick. Nothing may stop it sooner.
pub fn Player.unpause_until(edit self, tick: Int) -> ignorable Text {
  @press(" ")
  for _ in @app.game.tick..tick { @app.beat() }
  expect @app.game.tick == tick
  @press(if @app.is_paused { "" } else { " " })
}

pub fn Player.press_at(edit self, cell: Cell, keys: Str) -> ignorable Text {
  @app.cursor = cell
  @press(keys)
}

// The line under the map, which describes the cursor's cell, on a screen of 24 rows.
pub fn cell_line(screen: Str) -> Str { screen.lines()[20].trim() }

// The line under that.
pub fn message(screen: Str) -> Str { screen.lines()[21].trim() }

// Joins up the text that wraps inside a page's border.
pub fn unwrapped(screen: Str) -> Text { screen.replace("│", " ").words().list().join(" ") }

// It's 08:00, and Pascoe's crew is the only one.
pub fn digging_the_vein() -> Player {
  var player = Player.new()
  player.press("C" + down.repeat(4) + right.repeat(3) + "v")
  expect player.unpause_until(tick_at(1, "08:00")).contains("1 Pascoe digging, 80 m")
  player
}

// The cursor is on the foot of the shaft, which has no pump.
pub fn at_the_sump(litres: Size, has_fallen: Bool) -> Player {
  var player = Player.new()
  player.app.game.mine.water.seep(shaft_at(100), litres)
  if has_fallen { player.app.game.mine.workings.collapse(shaft_at(100)) }
  player.press(shift_down + "x")
  player
}
