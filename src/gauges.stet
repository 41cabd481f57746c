// The words and numbers around the cutaway.
import extra/tui { Run, Style }
import ./accounts { dollars }
import ./air { Airflow }
import ./app { App }
import ./calendar { day_of, time_of }
import ./crew { Crew, StandingOrder }
import ./crew_words
import ./cutaway { Lens }
import ./game { Game }
import ./geology
import ./grid { Cell, depth_in_meters, is_surface }
import ./haulage
import ./power
import ./walks { Walks }
import ./workings { Fitting, Mark }

pub const sidebar_width = 30

// A fan that moves less than this many cubic meters a second says why.
const stalled_flow = 1.0

pub const heading = Style { color: :numbered(215), bold: true }
pub const warning = Style { color: :numbered(210), bold: true }
pub const quiet = Style { dim: true }

pub fn run(text: Str, style: Style = Style {}) -> Run { Run { text, style } }

pub fn tonnes(kilograms: Int) -> Text { "{kilograms / 1000}.{kilograms % 1000 / 100}" }

pub fn status(app: App) -> List<Run> {
  (tick, books) = (app.game.tick, app.game.accounts)
  clock = if app.is_paused {
    run("PAUSED", Style { reverse: true })
  } else {
    run(app.speed.symbol.pad_end(6), heading)
  }

  [
    run(" Day {min(day_of(tick), game.last_day)}/{game.last_day} {time_of(tick)} "),
    clock,
    run("  Cash ", quiet),
    run(dollars(books.cash), if books.cash < 0 { warning } else { Style { bold: true } }),
    run("  Loan ", quiet),
    run(dollars(books.debt)),
    run("  Sold ", quiet),
    run("{tonnes(app.game.ore.sold)}/{game.copper_goal / 1000} t", heading),
  ]
}

pub fn lens_tabs(current: Lens) -> List<Run> {
  Lens.all.map(lens => run(" {Int(lens) + 1} {lens.title} ", Style { reverse: lens == current }))
    + [run(" {current.legend}", quiet)]
}

// A line of the sidebar, whose first column is kept for pointing to the chosen crew.
pub fn indented(line: [Run]) -> List<Run> { [run(" ")] + line }

pub fn sidebar(game: Game, crews: [Crew], exits: Walks, chosen: Size?) -> List<List<Run>> {
  (wanted, speeds) = (power.demand(game.mine.workings), game.speeds())
  supply = "{wanted.total()} of {game.power_supply()} kW"
  is_cut = game.power_supply() < game.generated_power
  above: List<List<Run>> = [
    [run("Power ", heading), run(supply), run(if is_cut { " CUT" } else { "" }, warning)],
    machine_line("Fans", wanted.fans, speeds.fans),
    machine_line("Pumps", wanted.pumps, speeds.pumps),
    machine_line("Hoists", wanted.hoists, speeds.hoists),
    [run(" If short: {game.priority.title}", quiet)],
    [run("Crews", heading), run("  * posted  ↑ called up", quiet)],
  ]

  busy = game.ore.carts.count(cart => cart.copper > 0 or cart.errand is not none)
  price = game.accounts.price
  below: List<List<Run>> = [
    [
      run("Carts ", heading),
      run("{busy}/{game.ore.carts.size} busy, {game.ore.tubs.size.with_noun("tub", "tubs")}"),
    ],
    [run("Copper ", heading), run("${price / 100}.{(price % 100).zero_pad(2)}/kg")],
    [run("Yesterday ", heading), run(dollars(game.accounts.yesterday.profit()))],
  ]

  above.map(line => indented(line))
    + List.filled_by(
      crews.size,
      index => crew_line(crews[index], exits, index + 1, chosen == index),
    )
    + below.map(line => indented(line))
}

fn crew_line(crew: Crew, exits: Walks, number: Int, is_chosen: Bool) -> List<Run> {
  listing = crew_words.listing(crew, exits)
  [
    run(
      "{if is_chosen { ">" } else { " " }}{number}{badge(crew.order)}{crew.name.pad_end(6)}",
      Style { reverse: is_chosen },
    ),
    run(" {listing.text}", Style { color: :numbered(listing.tone.color) }),
  ]
}

table badge(order: StandingOrder) -> Str {
  :free      => " "
  :posted(_) => "*"
  :called_up => "↑"
}

fn machine_line(title: Str, kilowatts: Int, percent: Int) -> List<Run> {
  [
    run(" {title.pad_end(7)}{"{kilowatts}".pad_start(4)} kW"),
    run(
      match percent {
        100 => ""
        0 => "  stopped"
        else => "  only {percent}%"
      },
      warning,
    ),
  ]
}

// What's under the cursor.
pub fn inspect(game: Game, cell: Cell, lens: Lens) -> Text {
  tile = game.mine.workings.tiles[cell]
  var facts: List<Text> = []
  if tile.fitting is some(fitting) {
    kilowatts = power.kilowatts(fitting.kind, cell)
    facts.push(
      "{fitting.kind.title} {fitting.state()}" + if kilowatts > 0 { ", {kilowatts} kW" } else { "" }
    )
  }

  if is_surface(cell) { return (["Surface"] + facts).join(" · ") }
  facts += match tile.ground {
    :solid => rock_facts(game, cell)
    :rubble => fall_facts(game, cell)
    :open if lens is :ore => haulage_facts(game, cell)
    :open => tunnel_facts(game, cell)
  }

  "{depth_in_meters(cell)} m · {facts.join(" · ")}"
}

fn fall_facts(game: Game, cell: Cell) -> List<Text> {
  var facts: List<Text> = ["Roof fall", clearing(game.mine.workings.tiles[cell].mark)]
  depth = game.mine.water.percent_full(cell)
  if depth > 0 { facts.push("water {depth}%") }
  facts
}

table clearing(mark: Mark) -> Str {
  :urgent   => "clearing is urgent"
  :normal   => "marked for clearing"
  :unmarked => "not marked, so nobody will clear it"
}

fn rock_facts(game: Game, cell: Cell) -> List<Text> {
  rocks = game.mine.geology
  hours = rocks.effort(cell).ceil_div(100 * calendar.ticks_per_hour)
  copper = game.ore.unmined[cell]
  [
    if game.is_worked_out(cell) { "Worked-out rock" } else { rocks.rock(cell).title },
    if copper > 0 { "{copper} kg, {hours} h a tub" } else { "{hours} h to dig" },
    "{geology.rock_temperature(cell) / 100}°C",
    "seeps {rocks.seepage(cell)} L a tick",
  ]
}

fn tunnel_facts(game: Game, cell: Cell) -> List<Text> {
  flow = game.mine.airflow(game.speeds()).through(cell)
  is_stalled = flow < stalled_flow and game.mine.workings.active(cell, :fan) is not none
  [
    "air {game.mine.climate.percent_fresh(cell)}% fresh, {if is_stalled { stall_reason(game, cell) } else { "{flow.to_fixed(0)} m³/s" }}",
    "{game.mine.climate.degrees(cell)}°C",
    "water {game.mine.water.percent_full(cell)}%",
  ]
}

// If a stalled fan would move air with the others switched off, then they're what stops it.
fn stall_reason(game: Game, cell: Cell) -> Str {
  var alone = copy game.mine.workings
  for other in 0..grid.cell_count {
    if other != cell and alone.active(other, :fan) is some(fan) {
      alone.fit(other, Fitting { ..fan, is_on: false })
    }
  }

  flow = Airflow.solve(alone, game.mine.water, game.speeds().fans).through(cell)
  if flow < stalled_flow { "no way round" } else { "fans opposed" }
}

fn haulage_facts(game: Game, cell: Cell) -> List<Text> {
  ticks = haulage.ticks_to_surface(game.mine, game.speeds().hoists, cell)
  [
    if ticks is some(time) {
      "{time / 6} h {time % 6}0 min by cart to the surface"
    } else {
      "no way out for carts"
    },
    game.ore.tubs_at(cell).with_noun("tub", "tubs"),
  ]
}
