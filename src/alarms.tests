// What the player is told about a crew that has no way out.
import gzip
import ./app { App, Speed }
import ./calendar { ticks_per_day, ticks_per_hour }
import ./crew { Crew }
import ./game { Game, News, crew_names }
import ./grid { width }
import ./mishaps { Mishap }
import ./orders
import ./play { Playable, Trial, loaded }
import ./saves
import ./sketch { gallery_end, gallery_game, gallery_mouth }

// Crews at the far end of the gallery, where blackdamp pours in, behind a fall that isn't marked.
fn gassed(crews: Size) -> Game {
  var game = gallery_game()
  game.mine.workings.collapse(gallery_mouth)
  game.mine.workings.mark(gallery_mouth, :unmarked)
  game.crews = crew_names[..crews].map(name => Crew { name, at: gallery_end })
  game.mishaps.push(Mishap { trouble: :gas(gallery_end), start: 0, end: 2 * ticks_per_day })
  game
}

fn crew_news(game: Game) -> List<News> { game.news.filter(news => news.text.contains("'s crew")) }

test "a crew that flees along a gallery as the air fails raises one alarm" {
  var game = gassed(1), moves = List<Int>()
  for _ in 0..2 * ticks_per_day {
    from = game.crews[0].at
    game.step()
    if game.crews[0].at != from { moves.push(game.tick) }
  }

  expect moves == [1, 3, 5, 10, 16, 22, 29, 36, 44, 51, 57, 63, 68, 73, 77, 80, 83, 85]
  expect game.crews[0].at == gallery_mouth + 1
  expect crew_news(game).map(news => (news.tick, news.is_alarm, news.text))
    == [(1, true, "Pascoe's crew is TRAPPED, with no way out of bad air (36% fresh) at 200 m.")]
}

test "each crew raises the alarm when it's trapped, with a day left and when it's lost" {
  var game = gassed(3)
  game.run_ticks(499)
  told = [(1, "is TRAPPED"), (355, "can last one more day at 200 m."), (499, "is lost.")].flat_map(
    ((tick, words)) => crew_names[..3].map(name => (tick, "{name}'s crew {words}"))
  )
  alarms = game.news.filter(news => news.is_alarm)
  expect alarms.map(news => news.tick) == told.map(((tick, _)) => tick)
  for at, (_, words) in told { expect alarms[at].text.starts_with(words) }
  expect crew_news(game) == alarms and game.crews_lost == 3
}

test "at any speed, the clock stops just when crews are trapped, have a day left and are lost" {
  var app = App { game: gassed(3), speed: each(Speed.all) }, stops = List<Int>()
  while app.game.tick < 510 {
    app.is_paused = false
    app.beat()
    if app.is_paused { stops.push(app.game.tick) }
  }

  expect stops == [1, 355, 499]
  expect app.is_warning and app.notice.starts_with("Rojas's crew is lost.")
}

test "a game that's saved and loaded after every tick of an emergency gives the same news" {
  var trial = Trial.new(gassed(3))
  trial.run_to(499)
  expect trial.game.crews_lost == 3
}

test "running out of work adds no alarm, but a second fall after a rescue does" {
  var game = gallery_game()
  stand = gallery_mouth + 2
  game.crews.push(Crew { name: "Pascoe", at: stand })
  _ = orders.carry_out(edit game, :mark(stand - width, :normal))
  game.step()
  game.mine.workings.collapse(gallery_mouth)
  game.step()
  _ = orders.carry_out(edit game, :clear(gallery_mouth))
  game.run_ticks(14 * ticks_per_hour)
  expect game.mine.workings.is_open(stand - width) and game.crews[0].duty is :cut_off

  cut_off = "Pascoe's crew is cut off: water or a fall blocks every way out."
  expect crew_news(game).map(news => (news.tick, news.is_alarm, news.text)) == [(2, true, cut_off)]

  // The second fall comes at once, or after a while.
  _ = orders.carry_out(edit game, :mark(gallery_mouth, :normal))
  game.run_until_open(gallery_mouth)
  game.run_ticks(each(0, 1, 6))
  game.mine.workings.collapse(gallery_mouth)
  game.step()
  expect crew_news(game)[1..].map(news => (news.tick, news.is_alarm, news.text))
    == [(game.tick, true, cut_off)]
}

// This is `gassed(3)` after 29 ticks, as saved when a crew had no record of its emergency.
const first_layout: [u8] = embed "golden/first_layout.save.gz"

test "a campaign that was saved without its emergencies opens, and repeats no alarm twice" {
  var resumed = loaded(gzip.decompress(first_layout))
  var unbroken = gassed(3)
  unbroken.run_ticks(29)
  expect resumed.mine == unbroken.mine
  expect resumed.crews == unbroken.crews.map(crew => Crew { ..crew, emergency: none })

  resumed.news.clear()
  resumed.run_to(499)
  expect crew_news(resumed).map(news => news.tick)
    == [30, 34, 355, 499].flat_map(tick => [tick, tick, tick])
}
