// What the screen shows, and what each key does.
import extra/term_ui as ui
import extra/tui { Frame, Key, Run, Style }
import ./app { App }
import ./calendar
import ./crew { Crew }
import ./crew_words
import ./cutaway { Lens }
import ./gauges { heading, quiet, run, sidebar_width, warning }
import ./mine { Mine }
import ./pages
import ./routes
import ./walks { Walks }
import ./workings

const min_columns = 60
const min_rows = 16

// The rows above and below the cutaway.
const header_rows = 2
const footer_rows = 4

// How many cells the cursor goes with Shift.
const stride = 5

// This runs again after every key or timer, so it changes the state only inside a handler.
pub fn show(edit app: App) {
  ui.canvas((edit frame) => draw(edit frame, app))
  if app.page is some(page) { return pages.show(edit app, page) }

  ui.intercept_keys(event => {
    :key(key, mods) = event else return false
    if mods.has_ctrl or mods.has_alt { return false }
    press(edit app, key, if mods.has_shift { stride } else { 1 })
    true
  })

  if not app.is_paused and ui.every("clock", app.speed.period) { app.beat() }
}

fn press(edit app: App, key: Key, cells: Int) {
  here = app.cursor
  app.tell("")
  match key {
    :up => app.move(:up, cells)
    :down => app.move(:down, cells)
    :left => app.move(:left, cells)
    :right => app.move(:right, cells)
    :page_up => app.move(:up, 2 * stride)
    :page_down => app.move(:down, 2 * stride)
    :tab => app.visit_next_crew()
    :char('a') => app.visit_last_trouble()
    :char('t') => app.toggle_pen(:normal)
    :char('u') => app.toggle_pen(:urgent)
    :char('e') => app.toggle_pen(:unmarked)
    :escape => app.let_go()
    :char('v') => app.act(:mark_vein(here))
    :char('f') => app.act(:build(here, :fan))
    :char('d') => app.act(:build(here, :door))
    :char('p') => app.act(:build(here, :pump))
    :char('h') => app.act(:build(here, :hoist))
    :enter => app.act(:switch(here))
    :char('x') => app.act(:clear(here))
    :char('F') => app.act(:fill(here))
    :char('c') => app.act(:hire)
    :char('C') => app.act(:dismiss(app.chosen_crew()))
    :char('m') => app.instruct_chosen_crew(:posted(here))
    :char('z') => app.instruct_chosen_crew(:called_up)
    :char('Z') => app.act(:call_up_all)
    :char('w') => app.instruct_chosen_crew(:free)
    :char('W') => app.act(:free_all)
    :char('k') => app.act(:buy_cart)
    :char('g') => app.act(:buy_generator)
    :char('o') => app.act(:change_priority)
    :char('b') => app.act(:borrow)
    :char('l') => app.act(:repay)
    :char(digit) if digit is '1'..='5' => app.lens = Lens.all[Int(digit) - Int('1')]
    :char(' ') => app.is_paused = not app.is_paused
    :char('+' | '=') => app.change_speed(1)
    :char('-') => app.change_speed(-1)
    :char('r') => app.page = :report
    :char('?') => app.page = :keys
    :char('s') => app.wants_save = true
    :char('q') => ui.quit()
    else => {}
  }
}

fn draw(edit frame: Frame, app: App) {
  if frame.columns < min_columns or frame.rows < min_rows {
    return frame.put(0, 0, "Enlarge to {min_columns}x{min_rows}, or q", Style {})
  }

  frame.put_row(0, 0, gauges.status(app))
  frame.put_row(0, 1, gauges.lens_tabs(app.lens))

  crews = app.game.crews_now()
  rows = frame.rows - header_rows - footer_rows
  var map = Frame.new((cutaway.columns_used(frame.columns - sidebar_width), rows))
  post = if app.chosen_crew() is some(index) { crews[index].post() } else { none }
  cutaway.draw(edit map, app.game, crews, app.lens, app.cursor, post)
  frame.put_frame(0, header_rows, map)
  exits = routes.ways_out(app.game.mine)
  for row, line in sidebar(app, crews, exits, frame.columns - map.columns - 1).first_items(rows) {
    frame.put_row(map.columns, header_rows + row, line)
  }

  for row, line in footer(app, crews, exits, frame.columns - 1).first_items(footer_rows) {
    frame.put_row(1, header_rows + rows + row, line)
  }
}

// The gauges, and then as much news as fits.
fn sidebar(app: App, crews: [Crew], exits: Walks, columns: Size) -> List<List<Run>> {
  var lines = gauges.sidebar(app.game, crews, exits, app.chosen_crew()) + [[]]
  for news in app.game.news.last_items(12).reversed() {
    item = [
      run("Day {calendar.day_of(news.tick)} ", if news.is_alarm { warning } else { heading }),
      run(news.text, quiet),
    ]
    lines += tui.wrap(item, columns).map(line => gauges.indented(line))
  }

  lines
}

// What a crew says. If there's no room beside that for a warning, it takes a line of its own.
fn answer(asked: Crew, mine: Mine, exits: Walks, columns: Size) -> List<List<Run>> {
  sentences = crew_words.answer(asked, mine, exits)
  style = Style { color: :numbered(crew_words.tone(asked).color) }
  said = run("{asked.name}'s crew {sentences[0]}", style)
  warnings = sentences[1..].map(sentence => run(sentence, warning))
  line = [said] + warnings.flat_map(each => [run(" "), each])
  if line.sum(part => part.text.size) <= columns { return [line] }
  [[said]] + warnings.map(each => [each])
}

fn footer(app: App, crews: [Crew], exits: Walks, columns: Size) -> List<List<Run>> {
  message: List<List<Run>> = if not app.notice.is_empty() {
    [[run(app.notice, if app.is_warning { warning } else { heading })]]
  } else if app.crew_at_cursor() is some(index) {
    answer(crews[index], app.game.mine, exits, columns)
  } else {
    [[]]
  }

  tools = match app.pen {
    none => key_hints([
      "t tunnel", "v vein", "f fan", "d door", "p pump", "h hoist", "x clear", "Enter on/off",
    ])
    some(mark) => [run(" {pen_title(mark)} ", Style { reverse: true }), run(" ")]
      + key_hints(["Arrows draw", "Esc lifts the pen"])
  }

  hints = key_hints([
    "Space pause", "+- speed", "c crew", "k cart", "g generator", "r report", "? help", "q quit",
  ])

  [[run(gauges.inspect(app.game, app.cursor, app.lens))]] + message + [tools, hints]
}

table pen_title(mark: workings.Mark) -> Str {
  :normal   => "MARKING TUNNELS"
  :urgent   => "MARKING URGENT TUNNELS"
  :unmarked => "ERASING MARKS"
}

// Each hint is a key, a space and what it does.
fn key_hints(hints: [Str]) -> List<Run> {
  hints.flat_map(hint => {
    (key, action) = hint.cut(' ')
    [run(key, Style { bold: true }), run(" {action else ""}  ", quiet)]
  })
}
