// Everything that the player can do to a game. Each is an action. An order is just the kind that
// tells a crew what to do, which the crew then keeps as its StandingOrder.
import ./accounts { dollars }
import ./crew { Crew, StandingOrder }
import ./crew_words
import ./filling
import ./game { Game, crew_names, shaft_head }
import ./grid { Cell, Direction, is_surface, neighbor }
import ./posts
import ./power
import ./water
import ./workings { Fitting, Kind, Mark }

pub const hiring_fee = 3000
pub const cart_price = 1500
pub const generator_price = 14_000
pub const generator_power = 60
pub const max_generated_power = 600

pub type Action =
  | mark(Cell, Mark)
  | mark_vein(Cell)
  | build(Cell, Kind)  // On a fan, building a fan turns it.
  | switch(Cell)
  | clear(Cell)
  | fill(Cell)
  | hire
  | dismiss(crew: Size?)
  | instruct(crew: Size, StandingOrder)
  | call_up_all
  | free_all
  | buy_cart
  | buy_generator
  | change_priority
  | borrow
  | repay

pub data Refused { reason: Text }

pub fn refused(reason: Str) -> Refused { Refused { reason } }

// Returns what was done, in words for the player.
pub fn carry_out(edit game: Game, action: Action) -> Text {
  // Only filling moves any water. It lifts none, lets none in and bails out less than 1,000 L.
  claim action is :fill(_) or game.mine.water == old game.mine.water
  claim water.has_not_risen((old game.mine.water).levels, game.mine.water.levels)
  claim game.mine.water.seeped == old game.mine.water.seeped
    and 0 <= game.mine.water.pumped - old game.mine.water.pumped < 1000

  // No action moves any copper.
  claim game.ore.unmined == old game.ore.unmined
    and game.ore.tubs == old game.ore.tubs
    and game.ore.sold == old game.ore.sold
    and game.ore.surveyed == old game.ore.surveyed

  if game.ending is not none { fail refused("The campaign is over.") }
  dispatch(edit game, action) catch accounts.Refusal(refusal) {
    fail refused(match refusal {
      :too_dear(price) => "That takes {dollars(price)}, and you have {dollars(game.accounts.cash)}."
      :no_credit => "The bank won't lend you more than {dollars(accounts.credit_limit)}."
      :no_debt => "The loan is already repaid."
    })
  }
}

fn dispatch(edit game: Game, action: Action) -> Text {
  match action {
    :mark(cell, mark) => {
      game.mine.workings.mark(cell, mark)
      ""
    }
    :mark_vein(cell) => mark_vein(edit game, cell)
    :build(cell, kind) => build(edit game, cell, kind)
    :switch(cell) => switch(edit game, cell)
    :clear(cell) => clear(edit game, cell)
    :fill(cell) => filling.fill(edit game, cell)
    :hire => hire(edit game)
    :dismiss(chosen) => dismiss(edit game, chosen)
    :instruct(index, standing) => instruct(edit game, index, standing)
    :call_up_all => instruct_all(edit game, :called_up)
    :free_all => instruct_all(edit game, :free)
    :buy_cart => {
      game.accounts.buy(cart_price)
      game.ore.add_cart(shaft_head)
      "Bought a cart for {dollars(cart_price)}. You have {game.ore.carts.size}."
    }
    :buy_generator => buy_generator(edit game)
    :change_priority => {
      game.priority = power.Priority.all[(Int(game.priority) + 1) % power.Priority.all.size]
      "When power is short: {game.priority.title}."
    }
    :borrow => "Borrowed {dollars(game.accounts.borrow())}."
    :repay => "Repaid {dollars(game.accounts.repay())}."
  }
}

// Marks all the ore that touches this cell's, even at a corner.
fn mark_vein(edit game: Game, start: Cell) -> Text {
  if game.ore.unmined[start] == 0 {
    fail refused("Put the cursor on ore to mark its whole vein.")
  }

  var vein: List<Cell> = [start], done = 0
  while done < vein.size {
    for side in around(vein[done]) {
      for cell in around(side) {
        if game.ore.unmined[cell] > 0 { vein.push_unique(cell) }
      }
    }

    done += 1
  }

  for cell in vein {
    if not game.mine.workings.is_marked(cell) { game.mine.workings.mark(cell, :normal) }
  }

  "Marked {vein.size.with_noun("cell", "cells")} of ore."
}

// The cell and its neighbors.
fn around(cell: Cell) -> List<Cell> {
  Direction.all.filter_map(direction => neighbor(cell, direction)) + [cell]
}

fn build(edit game: Game, cell: Cell, kind: Kind) -> Text {
  edit tunnels = game.mine.workings
  if not tunnels.is_open(cell) { fail refused("A {kind.title} has to go in an open tunnel.") }
  if is_surface(cell) and kind is not :hoist {
    fail refused("A {kind.title} has to go underground.")
  }

  if tunnels.tiles[cell].fitting is some(fitting) {
    if fitting.kind is not :fan or kind is not :fan {
      fail refused("There's a {fitting.kind.title} here. Enter switches it, and x sells it.")
    }

    facing = next_opening(tunnels, cell, after: fitting.facing)
    tunnels.fit(cell, Fitting { ..fitting, facing })
    return "The fan now blows {facing.name}."
  }

  game.accounts.buy(kind.price)
  facing = next_opening(tunnels, cell, after: :left)
  tunnels.fit(cell, Fitting { kind, facing })
  advice = match kind {
    :fan => "It blows {facing.name}, and f turns it."
    :door => "It holds back air, but not water."
    :pump => "Its hose reaches {workings.hose_rows * grid.meters_per_row} m straight down."
    :hoist => "Its rope reaches {workings.rope_rows * grid.meters_per_row} m straight down."
  }

  "Fitted a {kind.title} for {dollars(kind.price)}. {advice}"
}

// The next direction in which there's a tunnel for a fan to blow into.
fn next_opening(tunnels: workings.Workings, cell: Cell, after: Direction) -> Direction {
  for turns in 1..4 {
    direction = Direction.all[(Int(after) + turns) % 4]
    if neighbor(cell, direction) is some(next) and tunnels.is_dug(next) { return direction }
  }

  after
}

fn switch(edit game: Game, cell: Cell) -> Text {
  fitting =
    game.mine.workings.tiles[cell].fitting else fail refused("There's nothing here to switch.")
  switched = Fitting { ..fitting, is_on: not fitting.is_on }
  game.mine.workings.fit(cell, switched)
  "The {switched.kind.title} is {switched.state()}."
}

fn clear(edit game: Game, cell: Cell) -> Text {
  game.mine.workings.mark(cell, :unmarked)
  fitting = game.mine.workings.tiles[cell].fitting else return ""
  game.mine.workings.fit(cell, none)
  game.accounts.refund(fitting.kind.price / 2)
  "Sold the {fitting.kind.title} for {dollars(fitting.kind.price / 2)}."
}

fn hire(edit game: Game) -> Text {
  name = crew_names.first_where(name => not game.crews.any(crew => crew.name == name))
    else fail refused("The bunkhouse is full.")
  game.accounts.buy(hiring_fee)
  game.crews.push(Crew { name, at: shaft_head })
  "Hired {name}'s crew for {dollars(hiring_fee)}, and {dollars(accounts.daily_wage)} a day."
}

fn check_crew(game: Game, index: Size) {
  if index >= game.crews.size { fail refused("There's no such crew.") }
}

// Pays off the chosen crew, or with none chosen, the last that can go. A crew that's stuck
// underground can't be paid off and forgotten.
fn dismiss(edit game: Game, chosen: Size?) -> Text {
  can_go = game.crews_now().map(crew => crew.duty is :idle(_) | :resting(_, _) | :standing_by)
  if chosen is some(index) { check_crew(game, index) }
  at = chosen else can_go.find_last_where(can => can)
  if at is some(index) and can_go[index] {
    return "Paid off {game.crews.remove(index).name}'s crew."
  }

  fail refused("Only a crew that's idle, resting or standing by can be paid off.")
}

fn instruct(edit game: Game, index: Size, standing: StandingOrder) -> Text {
  check_crew(game, index)
  if standing is :posted(post) and not posts.has_marks(post, game.mine.workings) {
    fail refused("Nothing is marked within {posts.reach * grid.meters_per_row} m of here.")
  }

  game.crews[index].order = standing
  "{game.crews[index].name}'s crew is {crew_words.describe_order(standing)}."
}

fn instruct_all(edit game: Game, standing: StandingOrder) -> Text {
  if game.crews.is_empty() { fail refused("You have no crews.") }
  for edit crew in game.crews { crew.order = standing }
  "Every crew is {crew_words.describe_order(standing)}."
}

fn buy_generator(edit game: Game) -> Text {
  if game.generated_power >= max_generated_power { fail refused("The power house is full.") }
  game.accounts.buy(generator_price)
  game.generated_power += generator_power
  "Bought a generator for {dollars(generator_price)}. You have {game.generated_power} kW."
}
