// Alarms: when a crew with no way out raises them, and how any alarm stops the clock and is shown.
import gzip
import ./actions
import ./app { App, Speed }
import ./calendar { ticks_per_day, ticks_per_hour }
import ./crew { Crew }
import ./game { Game, News, crew_names }
import ./grid { cell_at, width }
import ./hazards { Danger }
import ./mishaps { Mishap }
import ./play { Playable, Trial, loaded, midnight_after, tick_at }
import ./player { Player, digging_the_vein, down, escape, left, right, up }
import ./referee { Referee, can_enter, is_vacant, reaches_surface }
import ./sketch { crews_at, gallery_end, gallery_game, gallery_mouth, game_of, mine_of, shaft_at }

// Crews at the far end of the gallery, where blackdamp pours in, behind a fall that isn't marked.
fn gassed(crews: Size) -> Game {
  var game = gallery_game()
  game.mine.workings.collapse(gallery_mouth)
  game.mine.workings.mark(gallery_mouth, :unmarked)
  game.crews = crew_names[..crews].map(name => Crew { name, at: gallery_end })
  game.mishaps.push(Mishap { trouble: :gas(gallery_end), start: 0, end: 2 * ticks_per_day })
  game
}

fn crew_news(game: Game) -> List<News> { game.news.filter(news => news.text.contains("'s crew")) }

// When a crew raises them

test "a crew that's cut off raises the alarm, once" {
  var game = Game.new(1)
  game.mine = mine_of("#\n.")
  game.crews[0].at = cell_at(0, 2)
  game.run_ticks(3)
  expect game.news.map(news => (news.text, news.is_alarm))
    == [("Pascoe's crew is cut off: every way out has been filled in.", true)]
}

test "a crew that's trapped raises the alarm, and is lost if nobody helps" {
  var game = Game.new(1)
  game.mine = mine_of("#\n.")
  game.mine.water.seep(cell_at(0, 2), 5000)
  game.crews[0].at = cell_at(0, 2)
  game.step()
  expect game.news == [
    News {
      tick: 1,
      text: "Pascoe's crew is TRAPPED, with no way out of deep water (50% full) at 40 m.",
      is_alarm: true,
      place: cell_at(0, 2),
    },
  ]
  game.run_ticks(3 * ticks_per_day)
  expect game.crews.size == 1 and game.crews_lost == 1 and game.accounts.cash < 0
  game.run_ticks(ticks_per_day)
  expect game.accounts.yesterday.purchases == 40_000
}

test "the alarm is raised when a flood closes behind a crew that's digging" {
  var game = game_of(".\n.#..*\n...")
  dip = cell_at(1, 3)
  game.crews.push(Crew { name: "Pascoe", at: cell_at(3, 2) })
  game.mishaps.push(Mishap { trouble: :inrush(dip), start: 0, end: 1000 })
  game.run_until(now => now.mine.water.is_flooded(dip))
  expect game.crews[0].duty is :digging(_)
  expect game.news.map(news => (news.text, news.is_alarm))
    == [("Pascoe's crew is cut off: water or a fall blocks every way out.", true)]
}

test "a crew that flees along a gallery as the air fails raises one alarm" {
  var game = gassed(1), moves = List<Int>()
  for _ in 0..2 * ticks_per_day {
    from = game.crews[0].at
    game.step()
    if game.crews[0].at != from { moves.push(game.tick) }
  }

  expect moves == [1, 3, 5, 10, 16, 22, 29, 36, 44, 51, 57, 63, 68, 73, 77, 80, 83, 85]
  expect game.crews[0].at == gallery_mouth + 1
  expect crew_news(game).map(news => (news.tick, news.is_alarm, news.text))
    == [(1, true, "Pascoe's crew is TRAPPED, with no way out of bad air (36% fresh) at 200 m.")]
}

test "each crew raises the alarm when it's trapped, with a day left and when it's lost" {
  var game = gassed(3)
  game.run_ticks(499)
  told = [(1, "is TRAPPED"), (355, "can last one more day at 200 m."), (499, "is lost.")].flat_map(
    ((tick, words)) => crew_names[..3].map(name => (tick, "{name}'s crew {words}"))
  )
  alarms = game.news.filter(news => news.is_alarm)
  expect alarms.map(news => news.tick) == told.map(((tick, _)) => tick)
  for at, (_, words) in told { expect alarms[at].text.starts_with(words) }
  expect crew_news(game) == alarms and game.crews_lost == 3
}

test "running out of work adds no alarm, but a second fall after a rescue does" {
  var game = gallery_game()
  stand = gallery_mouth + 2
  game.crews.push(Crew { name: "Pascoe", at: stand })
  _ = actions.carry_out(edit game, :mark(stand - width, :normal))
  game.step()
  game.mine.workings.collapse(gallery_mouth)
  game.step()
  _ = actions.carry_out(edit game, :clear(gallery_mouth))
  game.run_ticks(14 * ticks_per_hour)
  expect game.mine.workings.is_open(stand - width) and game.crews[0].duty is :cut_off

  cut_off = "Pascoe's crew is cut off: water or a fall blocks every way out."
  expect crew_news(game).map(news => (news.tick, news.is_alarm, news.text)) == [(2, true, cut_off)]

  // The second fall comes at once, or after a while.
  _ = actions.carry_out(edit game, :mark(gallery_mouth, :normal))
  game.run_until_open(gallery_mouth)
  game.run_ticks(each(0, 1, 6))
  game.mine.workings.collapse(gallery_mouth)
  game.step()
  expect crew_news(game)[1..].map(news => (news.tick, news.is_alarm, news.text))
    == [(game.tick, true, cut_off)]
}

test "a crew that a flood or a fall shuts in raises the alarm, whatever it's doing" {
  // Seed 4 brings the roof down on the one vacant cell that's deep enough, in tick 1921.
  (drawing, stand, is_flood) =
    each((".\n.#.....\n...", cell_at(2, 2), true), (".\n".repeat(7) + ".", cell_at(0, 8), false))
  var game = Game { ..game_of(drawing, :vein), seed: 4, tick: 1920, crews: crews_at([stand]) }
  if is_flood {
    for column in 0..3 { game.mine.water.seep(cell_at(column, 3), 7499) }
  }

  // It has nothing to do, or a face beside it, or one further off, and perhaps no room for a tub.
  if each(none, some(stand + 1), some(stand - width), some(stand + 5)) is some(face) {
    game.mine.workings.mark(face, :urgent)
  }

  for _ in 0..each(0, 3) { game.ore.fill_tub(cell_at(30, 50), 10, stand) }
  var referee = Referee {}
  referee.watch_alarms(edit game, 1)
  expect not reaches_surface(game.crews[0].at, cell => can_enter(game.mine, cell))
  referee.watch_alarms(edit game, 30)
}

// A way out opens or closes, or the water rises or falls around the crew.
type Turn = dig_out | shut_in | flood | drain

test "however long an emergency lasts, and however danger comes and goes, each alarm is due" (
  turns: [(Turn, u8); 8],
) {
  (gate, pocket) = (cell_at(0, 1), cell_at(0, 2))
  var game = Game { ..game_of(".\n."), crews: crews_at([pocket]) }, referee = Referee {}
  game.accounts.refund(100_000)
  for (turn, wait) in [(Turn.shut_in, u8(0)), (:flood, 3)] + turns[..] {
    match turn {
      :dig_out => game.mine.workings.mark(gate, :normal)
      :shut_in => if is_vacant(game, gate) {
        game.mine.workings.collapse(gate)
        game.mine.workings.mark(gate, :unmarked)
      }
      :flood => game.mine.water.seep(pocket, 5000)
      :drain => game.mine.water.pump(pocket, 10_000)
    }

    // The longer waits end just before the last day begins, or well into it.
    referee.watch_alarms(edit game, [1, 31, 287, 300][wait % 4])
    if game.crews.all(crew => crew.at < width) { break }  // It has come up, or is lost.
  }
}

// Across a save

test "a game that's saved and loaded after every tick of an emergency gives the same news" {
  var trial = Trial.new(gassed(3))
  trial.run_to(499)
  expect trial.game.crews_lost == 3
}

// This is `gassed(3)` after 29 ticks, as saved when a crew had no record of its emergency.
const first_layout: [u8] = embed "golden/first_layout.save.gz"

test "a campaign that was saved without its emergencies opens, and repeats no alarm twice" {
  var resumed = loaded(gzip.decompress(first_layout))
  var unbroken = gassed(3)
  unbroken.run_ticks(29)
  expect resumed.mine == unbroken.mine
  expect resumed.crews == unbroken.crews.map(crew => Crew { ..crew, emergency: none })

  resumed.news.clear()
  resumed.run_to(499)
  expect crew_news(resumed).map(news => news.tick)
    == [30, 34, 355, 499].flat_map(tick => [tick, tick, tick])
}

// The clock and the screen

test "an alarm stops the clock on its own tick" {
  var player = Player.new()
  player.app.game.accounts.charge(40_000)
  player.press("+++ ")
  player.wait_beats(20)
  expect player.app.game.tick == midnight_after(1) and player.press("").contains("You're overdrawn")
}

test "at any speed, the clock stops just when crews are trapped, have a day left and are lost" {
  var app = App { game: gassed(3), speed: each(Speed.all) }, stops = List<Int>()
  while app.game.tick < 510 {
    app.is_paused = false
    app.beat()
    if app.is_paused { stops.push(app.game.tick) }
  }

  expect stops == [1, 355, 499]
  expect app.is_warning and app.notice.starts_with("Rojas's crew is lost.")
}

test "a single alarm opens no page" {
  var player = digging_the_vein()
  player.app.game.mine.workings.collapse(shaft_at(20))
  expect player.unpause_until(tick_at(1, "08:10"))
    .contains("Pascoe's crew is cut off: water or a fall blocks every way out.")
  expect player.app.page is none
}

test "nine crews that are cut off at once are each named, and are shown so until they're out" {
  var player = Player.new()
  player.press("c".repeat(7) + left + down.repeat(2) + "t" + down.repeat(3) + right.repeat(3))
  player.press(up.repeat(2) + left + up + "t")
  player.unpause_until(tick_at(1, "08:00"))
  player.app.game.mine.workings.collapse(shaft_at(20))
  page = player.unpause_until(tick_at(1, "08:10"))
  for name in crew_names {
    expect page.contains("{name}'s crew is cut off: water or a fall blocks every way out.")
  }

  expect page.contains("Alarms")
  screen = player.press(each("\r", escape))
  expect screen.contains("08:10 PAUSED") and screen.count("CUT OFF") == 9
  expect player.press("\t").contains("Pascoe's crew is digging at 20 m. It has no way out.")
  expect player.press("r").contains("1 Pascoe is digging at 20 m. It has no way out.")
  player.press("\r")

  // Left to themselves, nine crews use up the air before they have cleared the fall.
  var unaided = copy player.app.game
  unaided.run_until(
    now => now.crews.all(crew => crew.duty is :trapped(Danger { hazard: :bad_air, .. }, _))
  )
  expect not unaided.mine.workings.is_open(shaft_at(20))

  player.app.game.mine.workings.open_up(shaft_at(20))
  expect not player.press("").contains("CUT OFF") and not player.press("r").contains("no way out")
}

// What the next tick has in store for a crew. One on its last day raises two alarms, as it does
// after a save that has no emergencies.
type Fate = safe | cut_off | trapped | last_day | lost

// It's 23:50 on this day. The crews that aren't safe are in pockets at the bottom of the map, where
// their alarms are longest.
fn on_the_brink(fates: [Fate], day: Int, is_overdrawn: Bool) -> Player {
  var campaign = Game { ..Game.new(1), crews: [], tick: tick_at(day, "23:50") }
  campaign.accounts.refund(if is_overdrawn { 0 } else { 1_000_000 })
  campaign.accounts.charge(35_000)
  for index, fate in fates {
    var each = Crew {
      name: crew_names[index],
      at: cell_at(2 * index, if fate is :safe { 0 } else { 59 }),
    }

    campaign.mine.workings.open_up(each.at)
    if fate is :trapped | :last_day | :lost { campaign.mine.water.seep(each.at, 10_000) }
    flood = Danger { hazard: :water, at: each.at, reading: 100 }
    if fate is :last_day { each.duty = :trapped(flood, 2 * ticks_per_day - 1) }
    if fate is :lost { each.duty = :trapped(flood, 3 * ticks_per_day - 1) }
    campaign.crews.push(each)
  }

  Player.of(campaign)
}

// Runs one beat, and returns how many alarms it raised.
fn Player.expect_every_alarm_shown(edit self) -> ignorable Int {
  @press(" ")
  @wait_beats(1)
  alarms = @app.game.news.filter(news => news.is_alarm)
  screen = @press("")
  for alarm in alarms { expect screen.contains(alarm.text) }
  expect screen.contains("Alarms") == (alarms.size >= 2)
  expect @app.is_paused == (alarms.size >= 1)
  alarms.size
}

test "whatever alarms a tick raises, at any speed, each can be read in full" (
  fates: [Fate; 9],
  crews: u8,
  is_lease_ending: Bool,
  is_overdrawn: Bool,
  speed: Speed,
) {
  var player =
    on_the_brink(fates[..crews % 10], if is_lease_ending { 170 } else { 1 }, is_overdrawn)
  player.app.speed = speed
  player.expect_every_alarm_shown()
}

test "the most alarms that a tick can raise fit the screen" {
  var player = on_the_brink([Fate.last_day; 9], 170, is_overdrawn: true)
  player.app.game.seed = 201  // which announces a power cut at this midnight
  expect player.expect_every_alarm_shown() == 21
}

test "on the smallest screen, the alarms scroll" {
  var player = on_the_brink([Fate.trapped; 9], 170, is_overdrawn: true)
  player.session.resize((60, 16))
  first = player.unpause_until(midnight_after(170))
  expect first.contains("Pascoe's crew is TRAPPED") and not first.contains("The lease ends")
  expect player.press(down.repeat(20)).contains("The lease ends in 10 days.")
}

test "an ending's page takes the place of the alarms" {
  var player = on_the_brink([Fate.trapped; 9], 180, is_overdrawn: false)
  screen = player.unpause_until(midnight_after(180))
  expect screen.contains("The lease has run out.") and not screen.contains("Alarms")
}
