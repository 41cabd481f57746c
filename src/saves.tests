import gzip
import system { FakeDisk }
import ./actions { Action }
import ./calendar { ticks_per_day }
import ./geology { first_vein_column, first_vein_row, shaft_column }
import ./grid { cell_at }
import ./play { Playable, Trial, loaded }

// A mine with crews at work, carts on the move, a fan, a pump and mishaps about to begin.
fn busy_game(seed: Int) -> Game {
  var game = Game { ..Game.new(seed), tick: 12 * ticks_per_day }
  for row in 1..=18 {
    for column in [shaft_column, shaft_column - 2] {
      game.mine.workings.open_up(cell_at(column, row))
    }
  }

  setup: List<Action> = [
    :mark_vein(cell_at(first_vein_column, first_vein_row)),
    :mark(cell_at(shaft_column - 1, 9), :urgent),
    :build(cell_at(shaft_column, 1), :fan),
    :build(cell_at(shaft_column, 18), :pump),
    :hire,
  ]

  for action in setup {
    _ = actions.carry_out(edit game, action) catch e { panic("{e.reason}") }
  }

  game
}

test "a game that's saved and loaded again and again carries on just like one that isn't" (
  seed: u8,
  moves: [Action; 6],
) {
  var trial = Trial.new(busy_game(seed), reload_every: 60)
  for action in moves {
    trial.act(action)
    trial.run_ticks(60)
  }
}

const sample = encode(Game.new(1))

test "a save with a changed byte, or that's cut short, is refused" (position: u32, change: u8) {
  var contents = sample
  at = Int(position) % contents.size
  if change == 0 { contents.truncate(at) } else { contents[at] ^= change }
  expect decode(contents) is none
}

test "a power failure during a save leaves the old game or the new one"
    with Fs, Disk, FileInfo, FileControl = FakeDisk.new() {
  (older, newer) = (Game.new(1), Game.new(2))
  save("campaign.save", older)
  Disk.power_loss_after = each(0..10)
  var is_saved = true
  save("campaign.save", newer) catch _ { is_saved = false }
  Disk.restart(each(0..4))
  found = load("campaign.save")
  expect found == newer or found == older and not is_saved
}

// The program wrote these before crews took orders: four crews at work on a vein and two shafts,
// and the same campaign after 20 days, some gas and a spring.
const before_orders: [u8] = embed "golden/before_orders.save.gz"
const twenty_days_on: [u8] = embed "golden/before_orders_20_days_on.save.gz"

test "a campaign from before there were orders opens, and plays as then, but for turning back" {
  var resumed = loaded(gzip.decompress(before_orders))
  for _ in 0..20 * ticks_per_day {
    // Crews then chose at every tick as if they hadn't yet set out.
    for edit crew in resumed.crews {
      if crew.duty is :walking(_) { crew.duty = :idle(:nothing_marked) }
    }

    resumed.step()
  }

  expect decode(gzip.decompress(twenty_days_on)) == resumed
}
