import ./geology { shaft_column }
import ./grid { cell_at }
import ./play { Playable }
import ./sketch { with_shaft_to }
import ./workings { Fitting }

const deep = cell_at(shaft_column, 9)

test "a power cut comes with a day's warning, and ends" {
  var game = Game.new(1)
  cut_power(edit game)
  game.run_ticks(ticks_per_day - 1)
  expect game.power_supply() == 120
  game.run_ticks(1)
  expect game.power_supply() == 72
  game.run_ticks(3 * ticks_per_day)
  expect game.power_supply() == 120 and game.mishaps.is_empty()
  expect game.news[1..].map(news => news.text)
    == ["The power cut has begun.", "Full power is back."]
}

test "a spring floods the shaft, and its water is counted" {
  var game = with_shaft_to(9)
  begin(edit game, :inrush(deep), in_days: 0, days: 2)
  game.run_ticks(40)
  expect game.mine.water.is_flooded(deep) and game.mine.water.seeped >= 10_000
}

test "gas fouls the air" {
  var game = with_shaft_to(9)
  begin(edit game, :gas(deep), in_days: 0, days: 2)
  game.run_ticks(10)
  expect game.mine.climate.percent_fresh(deep) < 50
}

test "every kind of mishap happens, and no roof falls on a crew or a cart" {
  var kinds = Set<Text>()
  for seed in 0..60 {
    var game = with_shaft_to(9), rng = random.new(seed)
    game.crews[0].at = deep
    game.ore.add_cart(cell_at(shaft_column, 8))
    strike(edit game, edit rng)
    kinds.add(game.news[0].text.first_bytes(5))
    expect game.mine.workings.is_open(deep) and game.mine.workings.is_open(cell_at(shaft_column, 8))
  }

  expect kinds.size == 4
}

test "each mishap is what its alarm says, and no roof falls on a fitting" {
  var game = with_shaft_to(9), rng = random.new(each(0..20))
  for row in 7..=8 {
    game.mine.workings.fit(cell_at(shaft_column, row), Fitting { kind: :door })
  }

  strike(edit game, edit rng)

  [news] = game.news else panic("it wasn't announced")
  troubles = game.mishaps.map(mishap => mishap.trouble)
  expect news.is_alarm and game.mine.workings.is_open(deep) != news.text.starts_with("The roof")
  match news.text.first_bytes(5) {
    "Fuel " => expect troubles == [:power_cut]
    "A spr" => expect troubles == [:inrush(deep)] and news.place == deep
    "Black" => expect troubles == [:gas(deep)] and news.place == deep
    else => expect troubles.is_empty() and news.place == deep
  }
}

// The ticks at which something goes wrong in the first 60 days.
fn unlucky_ticks(seed: Int) -> List<Int> {
  var game = Game { ..with_shaft_to(9), seed, crews: [] }, ticks = List<Int>()
  game.accounts.refund(100_000)
  for _ in 0..60 * ticks_per_day {
    game.step()
    if game.news.any(news => news.tick == game.tick and news.is_alarm) { ticks.push(game.tick) }
  }

  ticks
}

test "after 12 quiet days, something goes wrong about every six, as the seed has it" {
  (first, second) = (unlucky_ticks(1), unlucky_ticks(2))
  expect first != second and (first + second).all(tick => tick > 12 * ticks_per_day)
  expect 10 <= first.size + second.size <= 24
}
