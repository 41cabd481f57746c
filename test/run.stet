// Types into the built program, PROGRAM, on a terminal of its own, and checks what it draws.
import exec
import io
import net
import settings
import tasks
import extra/tui
import /src/crew { Crew }
import /src/game { Game }
import /src/grid { cell_at, cell_count, width }
import /src/saves
import /src/workings { Fitting }

// Plays the program's output on `screen`, which is a terminal emulator, until that shows `text`.
fn wait_for(terminal: net.Conn, edit screen: tui.Pane, text: Str) {
  while not screen.frame(0).text().contains(text) {
    output = tasks.limit_waits(10s, () => terminal.next()) catch _ { none }
    _ = screen.push(output else panic("it didn't show {text}, but {screen.frame(0).text()}"))
  }
}

// Runs one sitting. Each step is some keys, and the text that has to appear after them.
fn sit(steps: [(Str, Str)]) {
  program = settings.program("PROGRAM") else panic("PROGRAM isn't set")
  options = exec.Start {
    input: :terminal,
    output: :terminal,
    rows: 24,
    columns: 80,
    input_permit: exec.any_input(),
    settings: [exec.EnvVar { name: "XDG_DATA_HOME", value: "." }],
  }

  :started(child) = exec.start(program, options) else panic("it didn't start")
  terminal = Exec.stream(child, :input) else panic("it has no terminal")
  var screen = tui.Pane.new(80, 24, 0)
  for (keys, text) in steps {
    terminal.add(keys.bytes)
    wait_for(terminal, edit screen, text)
  }

  // Read to the end, since it can't end while the terminal's buffer is full.
  terminal.add("q".bytes)
  while tasks.limit_waits(10s, () => terminal.next()) is not none {}
  if not exec.wait_for_end(child) is :exited(0) { panic("it didn't end cleanly") }
}

// The most work that a tick can be: all the barren rock dug out, every crew, and many carts.
fn largest_mine() -> Game {
  var largest = Game { ..Game.new(1), generated_power: 600 }
  for cell in width..cell_count {
    if largest.ore.unmined[cell] == 0 { largest.mine.workings.open_up(cell) }
    largest.mine.workings.mark(cell, :normal)
  }

  largest.mine.workings.fit(cell_at(0, 1), Fitting { kind: :fan })
  largest.crews = game.crew_names.map(name => Crew { name, at: game.shaft_head })
  for _ in 0..100 { largest.ore.add_cart(game.shaft_head) }
  largest
}

fn main() {
  sit([("", "Your aunt"), ("\rc", "3 Rojas"), ("+++ ", "Day 2/")])
  sit([("", "PAUSED"), ("", "3 Rojas")])

  io.save("deep-copper/campaign.save", saves.encode(largest_mine()))
  sit([("", "Your aunt"), ("\r2+++ ", "Day 3/")])

  // The same mine, with every crew posted at the first vein and then called up.
  io.save("deep-copper/campaign.save", saves.encode(largest_mine()))
  sit([("", "Your aunt"), ("\r" + "\tm".repeat(9), ">9*Bevan"), ("+++ ", "Day 2/")])
  sit([("", " 9*Bevan"), ("Z", " 9↑Bevan"), ("+++ ", "Day 3/")])

  // The same mine, filling a wet cell at the top, whose water could run to any other.
  var wet = largest_mine()
  wet.mine.water.seep(game.shaft_head + width, 10_000)
  io.save("deep-copper/campaign.save", saves.encode(wet))
  sit([("", "Your aunt"), ("\r\x1b[BF", "Filled in the tunnel at 20 m"), ("+++ ", "Day 2/")])
  sit([("", "PAUSED"), ("\x1b[BF", "There's no tunnel here to fill.")])

  // The same mine, with every crew under a fall that leaves only the shaft, and then not even that.
  var fallen = largest_mine()
  gate = game.shaft_head + 2 * width
  for edit crew in fallen.crews { crew.at = gate + width }
  for cell in 2 * width..3 * width {
    if cell != gate { fallen.mine.workings.collapse(cell) }
  }

  io.save("deep-copper/campaign.save", saves.encode(fallen))
  sit([("", "Your aunt"), ("\r\x1b[B\x1b[BF", "That would shut in Pascoe's crew.")])
  fallen.mine.workings.collapse(gate)
  io.save("deep-copper/campaign.save", saves.encode(fallen))
  sit([("", "Your aunt"), ("\r+++ ", "Alarms"), ("\r", "9 Bevan  CUT OFF"), ("\t", "no way out.")])
}
