// Plays generated games in a tangle of tunnels, and checks the rules after every action and tick.
// The referee reads the game's state, but has its own idea of danger, of floods and of routes. Keep
// those apart from the game's, or one slip would change both.
//
// A generated game that's aimed at one rule is filed with that rule's other tests.
import ./actions { Action }
import ./calendar { is_midnight, ticks_per_day }
import ./crew { Crew }
import ./crew_words { explain }
import ./game { Game, News }
import ./geology { Rock }
import ./grid { Cell, Direction, are_adjacent, cell_at, neighbor, width }
import ./hazards { Danger }
import ./mine { Mine }
import ./mishaps { Mishap, Trouble }
import ./play { Playable }
import ./sketch { crews_at, game_in, place, tangled_mine }
import ./workings { Kind }

// Each number picks a cell of the tangle.
pub type Move =
  | mark(u8)
  | clear(u8)
  | build(u8, Kind)
  | switch(u8)
  | hire
  | dismiss
  | spring(u8)
  | gas(u8)
  | roof_fall(u8)

// The first number picks a crew, and a post's second a cell in the tangle or near it.
pub type Command = post(u8, u8) | call_up(u8) | free(u8) | call_up_all | free_all

// The rows that play can reach.
pub const played_cells = 10 * width

pub fn tangled_game(bytes: [u8; 64], floods: [u8; 8], starts: [u8; 3], rock: Rock) -> Game {
  var mine = tangled_mine(bytes, rock)
  for start in starts { mine.workings.open_up(place(start)) }
  for index, flood in floods {
    cell = cell_at(flood % 8, index + 1)
    if mine.workings.is_dug(cell) { mine.water.seep(cell, Int(flood) * 50) }
  }

  var game = Game { ..game_in(mine), crews: crews_at(starts.map(place)) }
  game.ore.add_cart(place(starts[0]))
  game
}

pub fn make_move(edit game: Game, move: Move) {
  action: Action = match move {
    :mark(number) => :mark(place(number), :normal)
    :clear(number) => :clear(place(number))
    :build(number, kind) => :build(place(number), kind)
    :switch(number) => :switch(place(number))
    :hire => :hire
    :dismiss => :dismiss(none)
    :spring(number) => return begin(edit game, :inrush(place(number)), place(number))
    :gas(number) => return begin(edit game, :gas(place(number)), place(number))
    :roof_fall(number) => {
      if is_vacant(game, place(number)) { game.mine.workings.collapse(place(number)) }
      return
    }
  }

  game.act(action)
}

pub fn give_command(edit game: Game, command: Command) {
  crews = max(game.crews.size, 1)
  action: Action = match command {
    :post(crew, cell) => :instruct(crew % crews, :posted(cell_at(cell % 13, cell / 13 % 14)))
    :call_up(crew) => :instruct(crew % crews, :called_up)
    :free(crew) => :instruct(crew % crews, :free)
    :call_up_all => :call_up_all
    :free_all => :free_all
  }

  game.act(action)
}

fn begin(edit game: Game, trouble: Trouble, cell: Cell) {
  if is_vacant(game, cell) {
    game.mishaps.push(Mishap { trouble, start: 0, end: game.tick + 60 })
  }
}

pub fn is_vacant(game: Game, cell: Cell) -> Bool {
  is_open(game.mine, cell)
    and game.mine.workings.tiles[cell].fitting is none
    and game.crews.all(each => each.at != cell)
    and game.ore.carts.all(cart => cart.at != cell)
}

fn is_open(mine: Mine, cell: Cell) -> Bool { mine.workings.tiles[cell].ground is :open }

pub fn can_enter(mine: Mine, cell: Cell) -> Bool {
  is_open(mine, cell) and mine.water.levels[cell] < 7500
}

fn is_safe(mine: Mine, cell: Cell) -> Bool {
  mine.water.levels[cell] < 4000
    and mine.climate.percent_fresh(cell) >= 50
    and mine.climate.degrees(cell) < 36
}

fn is_inviting(mine: Mine, cell: Cell) -> Bool {
  mine.water.levels[cell] < 3000
    and mine.climate.percent_fresh(cell) >= 60
    and mine.climate.degrees(cell) < 35
}

pub fn sides(cell: Cell) -> List<Cell> {
  Direction.all.filter_map(direction => neighbor(cell, direction))
}

// The start, and every cell that can be reached from it through those that are allowed.
fn reach(start: Cell, is_allowed: fn(Cell) -> Bool) -> Set<Cell> {
  var reached = Set.of([start]), waiting: List<Cell> = [start]
  while waiting.pop() is some(cell) {
    for next in sides(cell) {
      if reached.has(next) or not is_allowed(next) { continue }
      reached.add(next)
      waiting.push(next)
    }
  }

  reached
}

fn is_near(post: Cell, cell: Cell) -> Bool {
  (post % width - cell % width).abs() <= 5 and (post / width - cell / width).abs() <= 5
}

fn marked_cells(mine: Mine) -> List<Cell> {
  cells: List<Cell> = List.filled_by(played_cells, cell => cell)
  cells.filter(cell => mine.workings.is_marked(cell))
}

fn pace(mine: Mine, cell: Cell) -> Int {
  100
    - max(mine.water.levels[cell] / 100 - 14, 0)
    - max(80 - mine.climate.percent_fresh(cell), 0)
    - 4 * max(mine.climate.degrees(cell) - 28, 0)
}

// An order lasts until its post is done, and binds a crew just while it has a way out.
fn expect_orders_kept(before: Game, after: Game) {
  for crew in after.crews {
    was = before.crews.first_where(each => each.name == crew.name) else panic("it was there")
    is_done =
      was.order is :posted(post) and not marked_cells(before.mine).any(cell => is_near(post, cell))
    expect crew.order == if is_done { :free } else { was.order }
    told = after.news.filter(news => news.tick == after.tick and is_finish(news, crew.name))
    expect told.map(news => news.is_alarm) == if is_done { [false] } else { [] }

    :digging(face) = crew.duty else continue
    if reaches_surface(was.at, cell => can_enter(after.mine, cell) and is_open(before.mine, cell)) {
      expect crew.order is :free or (crew.order is :posted(post) and is_near(post, face))
    }
  }
}

fn is_finish(news: News, name: Str) -> Bool {
  news.text.starts_with("{name}'s crew has finished at its post")
}

fn expect_lawful_tick(before: Game, after: Game) {
  // A tick moves the water first, and opens faces only after the crews have moved.
  for crew in after.crews {
    from = before.crews.first_where(each => each.name == crew.name)?.at else panic("it was there")
    expect crew.at == from or are_adjacent(from, crew.at) and can_enter(after.mine, crew.at)
    expect is_open(before.mine, crew.at)
    if not is_safe(after.mine, from) { expect crew.duty is :withdrawing(_) | :trapped(_, _) }
  }

  for index, cart in after.ore.carts {
    from = before.ore.carts[index].at
    expect cart.at == from or are_adjacent(from, cart.at) and can_enter(after.mine, cart.at)
  }

  for cell in 0..played_cells {
    tile = after.mine.workings.tiles[cell]
    if tile.ground is :solid or cell < width { expect after.mine.water.levels[cell] == 0 }

    // Rock changes only where one crew digs it, or two if either is posted, and no copper goes
    // missing with it.
    is_changed = tile != before.mine.workings.tiles[cell]
      or after.ore.unmined[cell] != before.ore.unmined[cell]
    diggers = after.crews.filter(each => each.duty == :digging(cell))
    most = if diggers.any(each => each.order is :posted(_)) { 2 } else { 1 }
    expect if is_changed { 1 <= diggers.size <= most } else { diggers.is_empty() }
    if is_changed { expect_true_work(before, after, cell, diggers) }
    if is_changed and tile.ground is :open { expect after.ore.unmined[cell] == 0 }
  }

  if not is_midnight(after.tick) and after.crews_lost == before.crews_lost {
    expect after.accounts.cash - before.accounts.cash
      == (after.ore.sold - before.ore.sold) * after.accounts.price / 100
  }
}

fn expect_true_work(before: Game, after: Game, face: Cell, diggers: [Crew]) {
  paces = diggers.map(crew => pace(after.mine, crew.at)).sorted()
  work = if paces is [slower, faster] { faster + slower / 2 } else { paces[0] }
  tile = before.mine.workings.tiles[face]
  effort = if tile.ground is :rubble { 3000 } else { before.mine.geology.effort(face) }
  total = tile.progress + work
  expect after.mine.workings.tiles[face].progress == if total < effort { total } else { 0 }
}

// What the referee has seen of the crews, by name.
pub data Referee {
  shut_in: Set<Text> = Set(),
  endangered: Set<Text> = Set(),          // since they were last shut in
  ticks_trapped: Map<Text, Int> = Map(),  // in a row
}

pub fn reaches_surface(start: Cell, is_allowed: fn(Cell) -> Bool) -> Bool {
  reach(start, is_allowed).any(cell => cell < width)
}

// Whatever a crew is doing, there's an alarm when it loses its last way out, when it's first in
// danger there, when it has a day left and when it's lost. There's no other alarm about it, and no
// other news while it's shut in, unless its post is done.
fn Referee.expect_true_alarms(edit self, before: Game, after: Game) {
  for Crew { name, at: from, .. } in before.crews {
    news = after.news.filter(
      news => news.tick == after.tick and news.text.starts_with(name) and not is_finish(news, name)
    )

    // A face that opens in this tick does so after the alarms.
    is_shut_in =
      not reaches_surface(from, cell => can_enter(after.mine, cell) and is_open(before.mine, cell))
    is_trapped = is_shut_in and not is_safe(after.mine, from)
    ticks = if is_trapped { (@ticks_trapped.get(name) else 0) + 1 } else { 0 }
    @ticks_trapped[name] = ticks

    survivor = after.crews.first_where(crew => crew.name == name)
    expect (survivor is none) == (ticks > 3 * ticks_per_day)
    crew = survivor else {
      expect news.map(each => (each.is_alarm, each.text.contains("is lost"))) == [(true, true)]
      @forget(name)
      continue
    }

    var due = List<Text>()
    if is_trapped and not @endangered.has(name) {
      due.push("is TRAPPED")
    } else if is_shut_in and not @shut_in.has(name) {
      due.push("is cut off")
    }

    if ticks == 2 * ticks_per_day + 1 {
      due.push("can last one more day at {crew.at / width * 20} m.")
    }

    alarms = news.filter(each => each.is_alarm)
    expect alarms.size == due.size and (alarms == news or not is_shut_in)
    for at, alarm in alarms {
      expect alarm.text.contains(due[at]) and alarm.place == crew.at
    }

    if is_shut_in { @shut_in.add(name) }
    if is_trapped { @endangered.add(name) }
    if not is_shut_in or reaches_surface(crew.at, cell => can_enter(after.mine, cell)) {
      @forget(name)
    }
  }
}

pub fn Referee.watch_alarms(edit self, edit game: Game, ticks: Int) {
  for _ in 0..ticks {
    before = game
    game.step()
    @expect_true_alarms(before, game)
  }
}

fn Referee.forget(edit self, name: Str) {
  _ = @shut_in.swap_remove(name)
  _ = @endangered.swap_remove(name)
}

fn expect_true_reading(mine: Mine, danger: Danger) {
  expect danger.reading == match danger.hazard {
    :water => mine.water.levels[danger.at] / 100
    :bad_air => mine.climate.percent_fresh(danger.at)
    :heat => mine.climate.degrees(danger.at)
  }
}

// Each reason is true, and is enough: a crew never stands idle while there's a face that it could
// have.
pub fn expect_true_reasons(game: Game) {
  (mine, crews) = (game.mine, game.crews_now())
  all_marks = marked_cells(mine)
  for index, crew in crews {
    was = game.crews[index]
    has_way_out = reach(crew.at, cell => can_enter(mine, cell)).any(cell => cell < width)
    post = binding_post(mine, crew)
    marks = all_marks.filter(face => post is not some(center) or is_near(center, face))
    tunnels = reach(crew.at, cell => is_open(mine, cell))
    safe_cells = reach(crew.at, cell => can_enter(mine, cell) and is_safe(mine, cell))
    in_reach = marks.filter(face => sides(face).any(stand => tunnels.has(stand)))
    workable = in_reach.filter(face => sides(face).any(stand => {
      stand == crew.at or safe_cells.has(stand) and would_go(mine, was, face, stand)
    }))

    // A crew turns back from a face that it could still have only for one that's as good.
    if was.duty is :walking(first)
        and crew.duty is :digging(face) | :walking(face)
        and workable.has(first)
        and not crews.any(other => has_face(other, first)) {
      expect rank(mine, was, face) <= rank(mine, was, first)
    }

    if crew.duty is :idle(_) | :cut_off {
      expect is_safe(mine, crew.at) and has_way_out == (crew.duty is :idle(_))
      for face in workable {
        can_share = post is not none
          or crews.any(other => is_bound_for(other, face) and binding_post(mine, other) is not none)
        expect crews.count(other => has_face(other, face)) >= if can_share { 2 } else { 1 }
      }
    }

    if crew.duty is :digging(face) | :walking(face) {
      team = crews.filter(other => is_bound_for(other, face))
      expect team.size
        <= if team.any(other => binding_post(mine, other) is not none) { 2 } else { 1 }
    }

    if crew.order is :called_up and has_way_out {
      expect crew.duty is :coming_up | :standing_by | :withdrawing(_) | :resting(_, _)
    }

    match crew.duty {
      :digging(face) | :walking(face) => expect is_safe(mine, crew.at) and workable.has(face)
      :waiting_for_carts => expect game.ore.tubs.count(tub => tub.at == crew.at) >= 3
      :idle(:nothing_marked) => expect marks.is_empty()
      :idle(:out_of_reach) => expect not marks.is_empty() and in_reach.is_empty()
      :idle(:faces_taken) => expect not in_reach.is_empty() and workable == in_reach
      :idle(:unsafe(danger)) => {
        expect workable != in_reach and tunnels.has(danger.at) and not is_inviting(mine, danger.at)
        expect_true_reading(mine, danger)
        if was.duty is :walking(face) and in_reach == [face] { expect not is_safe(mine, danger.at) }
      }
      :cut_off => expect explain(crew, mine).contains("water or a fall")
        == reaches_surface(crew.at, cell => mine.workings.tiles[cell].ground is not :solid)
      :withdrawing(_) => expect has_way_out
      :trapped(danger, _) => {
        expect not has_way_out and danger.at == crew.at and not is_safe(mine, crew.at)
        expect_true_reading(mine, danger)
      }
      :resting(_, _) => expect crew.at < width
      :coming_up => expect crew.order is :called_up and has_way_out and crew.at >= width
      :standing_by => expect crew.order is :called_up and crew.at < width
    }
  }
}

// Whether a crew that can get to `stand` safely would go there, to dig this face.
fn would_go(mine: Mine, crew: Crew, face: Cell, stand: Cell) -> Bool {
  crew.duty == :walking(face) or is_inviting(mine, stand)
}

// Lower is better: an urgent face first, and then the shortest safe walk.
fn rank(mine: Mine, crew: Crew, face: Cell) -> (Bool, Int) {
  var within = Set.of([crew.at]), steps = 0
  while not sides(face).any(stand => {
    stand == crew.at or within.has(stand) and would_go(mine, crew, face, stand)
  }) {
    expect steps < played_cells
    further = within.keys().flat_map(cell => sides(cell))
    within.extend(further.filter(cell => can_enter(mine, cell) and is_safe(mine, cell)))
    steps += 1
  }

  (mine.workings.tiles[face].mark is not :urgent, steps)
}

fn binding_post(mine: Mine, crew: Crew) -> Cell? {
  :posted(post) = crew.order else return none
  if reaches_surface(crew.at, cell => can_enter(mine, cell)) { post } else { none }
}

fn is_bound_for(crew: Crew, face: Cell) -> Bool {
  crew.duty == :digging(face) or crew.duty == :walking(face)
}

fn has_face(crew: Crew, face: Cell) -> Bool {
  is_bound_for(crew, face) or crew.duty is :waiting_for_carts and are_adjacent(crew.at, face)
}

pub fn Referee.watch(edit self, edit game: Game, ticks: Int) {
  expect_true_reasons(game)
  for _ in 0..ticks {
    before = game
    game.step()
    expect_lawful_tick(before, game)
    expect_orders_kept(before, game)
    @expect_true_alarms(before, game)
    expect_true_reasons(game)
  }
}

test "in any tunnels, whatever the player does and whatever goes wrong, each tick keeps the rules" (
  bytes: [u8; 64],
  floods: [u8; 8],
  starts: [u8; 3],
  rock: Rock,
  moves: [(Move, u8); 10],
) {
  var game = tangled_game(bytes, floods, starts, rock), referee = Referee {}
  for (move, wait) in moves {
    make_move(edit game, move)
    referee.watch(edit game, wait % 50)
  }
}
