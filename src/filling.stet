// Filling in a tunnel or a roof fall, which turns it back into rock.
import ./accounts { dollars }
import ./actions { refused }
import ./game { Game }
import ./grid { Cell, depth_in_meters, is_surface }
import ./mine { stays_out_of_rock }
import ./routes { can_walk_out, has_way_round, is_joined_to_surface, is_shut_in_by }
import ./workings { Tile }

pub const price = 2000

// Returns what was done, in words for the player.
pub fn fill(edit game: Game, cell: Cell) -> Text {
  claim if fails { identical(game, old game) }
  claim if succeeds {
    game.accounts.cash == old game.accounts.cash - 2000
      and game.mine.workings.tiles[cell] == Tile { ground: :solid, mark: :unmarked, progress: 0 }
  }

  claim every other: Cell {
    if other != cell {
      game.mine.workings.tiles[other] == (old game.mine.workings).tiles[other]
    }
  }

  // Nothing is buried, and no water is pushed into rock.
  claim if succeeds {
    is_clear(old game, cell) and game.mine.water.levels[cell] == 0
  }

  claim stays_out_of_rock(game.mine.workings, old game.mine.water, game.mine.water)

  // No crew loses its last way out, or the last tunnel by which it could be rescued.
  claim every crew in game.crews {
    if can_walk_out(old game.mine, crew.at) { can_walk_out(game.mine, crew.at) }
  }

  claim every crew in game.crews {
    if is_joined_to_surface(old game.mine, crew.at) {
      can_walk_out(game.mine, crew.at) or is_joined_to_surface(game.mine, crew.at)
    }
  }

  // A tunnel that's clear and dry, and that no crew needs, can be filled by anyone with the money.
  claim if is_clear(old game, cell)
      and (every crew in old game.crews { has_way_round(old game.mine, crew.at, cell) })
      and (old game.mine.water).levels[cell] == 0
      and old game.accounts.cash >= 2000 {
    succeeds
  }

  // So can one that holds less than 1,000 L, at least while no crew is underground.
  claim if is_clear(old game, cell)
      and (every crew in old game.crews { is_surface(crew.at) })
      and (old game.mine.water).levels[cell] < 1000
      and old game.accounts.cash >= 2000 {
    succeeds
  }

  // There are eight reasons to refuse, and the first that applies is given.
  if is_surface(cell) or not game.mine.workings.is_dug(cell) {
    fail refused("There's no tunnel here to fill.")
  }

  if game.mine.workings.tiles[cell].fitting is some(fitting) {
    fail refused("There's a {fitting.kind.title} here. Sell it first with x.")
  }

  if game.crews.first_where(crew => crew.at == cell) is some(crew) {
    fail refused("{crew.name}'s crew is here. It has to leave first.")
  }

  if game.ore.carts.any(cart => cart.at == cell) {
    fail refused("There's a cart here. It has to leave first.")
  }

  if game.ore.tubs_at(cell) > 0 {
    fail refused("There's a tub of ore here. A cart has to fetch it first.")
  }

  // The next two are judged on the mine as it would be left.
  var filled = copy game.mine
  filled.water = game.mine.water.displaced(game.mine.workings, cell)
    else fail refused(too_wet(game.mine.workings.tiles[cell].ground))
  filled.workings.fill(cell)
  prove every crew in game.crews {
    if game.mine.water.levels[cell] == 0 and has_way_round(game.mine, crew.at, cell) {
      can_walk_out(filled, crew.at)
    }
  }

  if game.crews.first_where(crew => is_shut_in_by(game.mine, filled, crew.at)) is some(crew) {
    fail refused("That would shut in {crew.name}'s crew.")
  }

  game.accounts.buy(price)  // This is the last: it fails if there's too little cash.
  game.mine = filled
  "Filled in the tunnel at {depth_in_meters(cell)} m for {dollars(price)}."
}

table too_wet(ground: workings.Ground) -> Str {
  :rubble => "The water here has nowhere to go, and no hose reaches into a roof fall."
  else    => "The water here has nowhere to go. Pump it out first."
}

// A tunnel or a roof fall, with no fitting, crew, cart or tub in it.
spec fn is_clear(game: Game, cell: Cell) -> Bool {
  cell >= grid.width
    and game.mine.workings.tiles[cell] is Tile { ground: :open | :rubble, fitting: none, .. }
    and game.crews.all(crew => crew.at != cell)
    and game.ore.carts.all(cart => cart.at != cell)
    and game.ore.tubs.all(tub => tub.at != cell)
}
