// What crews do when they're given orders, over whole ticks.
import ./actions { Action }
import ./calendar { ticks_per_day }
import ./crew { Crew }
import ./crew_words { explain }
import ./duties
import ./game { Game, crew_names, shaft_head }
import ./geology { Rock }
import ./grid { cell_at, width }
import ./mishaps { Mishap }
import ./play { Playable, Trial }
import ./player { Player, down, escape, right }
import ./referee {
  Command, Move, Referee, can_enter, give_command, make_move, reaches_surface, tangled_game,
}
import ./sketch { far_end, gallery_mouth, game_of, short_gallery }

// At 20 m, five columns right of the shaft.
const soil = shaft_head + width + 5

fn Trial.says(self, index: Size) -> Text { explain(@game.crews_now()[index], @game.mine) }

fn Trial.news(self) -> List<(Int, Bool, Text)> {
  @game.news.map(news => (news.tick, news.is_alarm, news.text))
}

fn with_gas(take game: Game) -> Game {
  game.mishaps.push(Mishap { trouble: :gas(far_end), start: 0, end: 2 * ticks_per_day })
  game
}

// Calling up

test "crews that are called up stop work, walk to the surface and stand by" {
  var trial = Trial.new(short_gallery())
  trial.act(:mark(far_end + 1, :normal))
  trial.act(:call_up_all)
  for _ in 0..15 {
    expect trial.says(0) == "is coming up, as you ordered"
    expect trial.act(:dismiss(0)).starts_with("Only a crew") and trial.game.crews.size == 2
    trial.step()
  }

  expect trial.game.crews.all(crew => crew.at == shaft_head)
  expect trial.says(0) == "is standing by on the surface"
  trial.run_to(40)
  expect trial.game.mine.workings.tiles[far_end + 1].progress == 0 and trial.news().is_empty()
  expect trial.act(:dismiss(0)) == "Paid off Pascoe's crew."
}

test "a crew that's called up digs itself out and then comes up, and gets no help from another" {
  var start = short_gallery()
  start.mine.workings.collapse(gallery_mouth)
  var trial = Trial.new(start)
  trial.act(:call_up_all)
  (opened, surfaced) = (33, 45)
  for tick in 1..=surfaced {
    trial.step()
    expect trial.game.mine.workings.is_open(gallery_mouth) == (tick >= opened)
    expect (trial.game.crews[0].at == shaft_head) == (tick == surfaced)
    expect trial.game.crews[1].duty is :standing_by
  }

  expect trial.news()
    == [(1, true, "Pascoe's crew is cut off: water or a fall blocks every way out.")]
}

test "a crew that's called up in danger withdraws and rests, and then stands by" {
  var trial = Trial.new(with_gas(short_gallery()))
  trial.act(:instruct(0, :called_up))
  trial.step()
  expect trial.says(0).starts_with("is withdrawing from bad air")
  expect trial.run_until(game => game.crews[0].duty is :resting(_, _)) == 16
  expect trial.run_until(game => game.crews[0].duty is :standing_by) == 35
}

test "a crew that's freed on its way up goes back to its face" {
  var trial = Trial.new(short_gallery())
  trial.act(:mark(far_end + 1, :normal))
  trial.act(:call_up_all)
  trial.run_to(3)
  trial.act(:instruct(0, :free))
  expect trial.run_until(game => game.crews[0].duty == :digging(far_end + 1)) == 7
}

// Posts

test "a posted crew passes an urgent face outside its post, and is free when the post is done" {
  var trial = Trial.new(Game.new(1))
  for action in [Action.dismiss(1), :mark(soil, :urgent), :mark(soil + 1, :normal)] {
    trial.act(action)
  }

  expect trial.act(:instruct(0, :posted(soil + 7))) == "Nothing is marked within 100 m of here."
  expect trial.act(:instruct(0, :posted(soil + 6))) == "Pascoe's crew is posted at 20 m."
  expect trial.run_until_open(soil + 1) == 43
  expect trial.says(0) == "has stopped: nothing is marked at its post"
  expect trial.run_until(game => game.crews[0].order is :free) == 44
  expect trial.run_until_open(soil) == 81
  expect trial.news() == [(44, false, "Pascoe's crew has finished at its post at 20 m.")]
}

test "a post lasts if it's marked again before the next tick, or if a new order is refused" {
  var trial = Trial.new(Game.new(1))
  trial.act(:mark(soil, :normal))
  trial.act(:instruct(0, :posted(soil)))
  trial.act(:clear(soil))
  trial.act(:instruct(0, :posted(soil + 1)))
  trial.act(:mark(soil + 1, :normal))
  trial.step()
  expect trial.game.crews[0].order == :posted(soil) and trial.news().is_empty()
}

test "a posted crew withdraws from danger and rests, and keeps to its post until it's freed" {
  var trial = Trial.new(with_gas(short_gallery()))
  for action in [Action.dismiss(1), :mark(far_end + 1, :normal), :mark(soil, :urgent)] {
    trial.act(action)
  }

  trial.act(:instruct(0, :posted(far_end + 1)))
  trial.step()
  expect trial.game.crews[0].duty is :withdrawing(_)
  trial.run_until(game => game.crews[0].duty is :resting(_, _))
  trial.run_to(100)
  expect trial.says(0).starts_with("won't go to the face: bad air")
  expect trial.game.crews[0].order == :posted(far_end + 1)
  expect trial.game.mine.workings.tiles[soil].progress == 0

  trial.act(:instruct(0, :free))
  trial.run_until(game => game.crews[0].duty == :digging(soil))
}

test "a posted crew digs itself out outside its post, and then goes back to it" {
  var start = short_gallery()
  start.mine.workings.collapse(gallery_mouth)
  var trial = Trial.new(start)
  for action in [Action.dismiss(1), :mark(far_end + 1, :normal), :mark(soil, :urgent)] {
    trial.act(action)
  }

  trial.act(:instruct(0, :posted(far_end + 6)))
  expect trial.run_until_open(gallery_mouth) == 33
  trial.step()
  expect trial.game.crews[0].duty == :walking(far_end + 1)
}

// Sharing a face

test "two crews open a face sooner if either is posted, and a third stays away" {
  (hires, posted, opened): (Int, List<Size>, Int) =
    each((0, [], 42), (0, [1], 30), (0, [0], 30), (1, [0, 1, 2], 30))
  var trial = Trial.new(Game.new(1))
  trial.act(:mark(soil, :normal))
  for _ in 0..hires { trial.act(:hire) }
  for index in posted { trial.act(:instruct(index, :posted(soil))) }
  trial.run_to(opened - 1)
  expect trial.game.crews[0].duty == :digging(soil)
  expect (trial.game.crews[1].duty == :digging(soil)) == not posted.is_empty()
  if hires == 1 {
    expect trial.game.crews[2].at == shaft_head
    expect trial.says(2).contains("other crews have every face at its post")
  }

  expect trial.run_until_open(soil) == opened
  trial.step()
  expect trial.news() == posted.map(
    index => (31, false, "{crew_names[index]}'s crew has finished at its post at 20 m.")
  )
}

test "two crews fill a tub sooner, and get no more from the cell" {
  (is_posted, filled) = each((false, 70), (true, 49))
  ore = shaft_head + 4 * width + 3
  var trial = Trial.new(Game.new(1)), tubs = List<Int>()
  trial.act(:mark(ore, :normal))
  if is_posted { trial.act(:instruct(1, :posted(ore))) }
  while not trial.game.mine.workings.is_open(ore) {
    before = trial.game.ore.unmined[ore]
    tick = trial.run_until(game => game.ore.unmined[ore] != before)
    if tubs.is_empty() { expect tick == filled }
    tubs.push(before - trial.game.ore.unmined[ore])
  }

  trial.run_until(game => game.ore.sold == 600)
  expect tubs == [150, 150, 150, 150]
}

// Two posted crews stand on either side of one face of ore, with no carts. Pascoe's is at the
// right.
fn pincer() -> Game {
  crews = [("Pascoe", pincer_face + 1), ("Okafor", pincer_face - 1)].map(((name, at)) => Crew {
    name,
    at,
    order: :posted(pincer_face),
  })

  Game { ..game_of(".#.\n.*.", :vein), crews }
}

const pincer_face = 2 * width + 1

test "a shared face gets the faster pace and half the slower, until one crew has to leave" {
  // At 19% water a crew's pace is 95, and at 40% it withdraws.
  (litres, work) = each((0, 150), (1900, 147), (4000, 100))
  var game = pincer()
  game.mine.water.seep(game.crews[each(0, 1)].at, litres)
  game.step()
  expect game.mine.workings.tiles[pincer_face].progress == work
}

test "a shared face's tubs go to the lower-numbered crew, or to the other while it has no room" {
  var game = pincer()
  game.run_until_open(pincer_face)
  expect game.ore.tubs.map(tub => tub.at - pincer_face) == [1, 1, 1, -1]
  expect game.crews.map(crew => crew.duty) == [:waiting_for_carts, :digging(pincer_face)]
}

// The keys and the screen

test "an order for one crew needs a crew to be chosen" {
  var player = Player.new()
  expect player.press(each("m", "z", "w")).contains("Press Tab to choose a crew.")
  expect player.app.game == Game.new(1)
}

test "z and w call up and free the chosen crew, and Z and W every crew that there is" {
  var player = Player.new()
  var screen = player.press("\tz")
  expect screen.contains("Pascoe's crew is called up.") and screen.contains("Pascoe standing by")
  expect player.app.game.crews.map(crew => crew.order) == [:called_up, :free]
  screen = player.press("Zcw")
  expect screen.contains("Pascoe's crew is free.")
  expect player.app.game.crews.map(crew => crew.order) == [:free, :called_up, :free]
  expect player.press("W").contains("Every crew is free.")
  expect player.app.game.crews.all(crew => crew.order is :free)
}

test "m posts the chosen crew at the cursor, if anything is marked near it" {
  var player = Player.new()
  expect player.press("\t" + down + right + "m").contains("Nothing is marked within 100 m of here.")
  expect player.app.game == Game.new(1)
  expect player.press("tt" + down + "m").contains("Pascoe's crew is posted at 40 m.")
  expect player.app.game.crews.map(crew => crew.order) == [:posted(cell_at(10, 2)), :free]
}

test "the news that a post is finished doesn't stop the clock" {
  var player = Player.new()
  player.press("\t\t" + down + right.repeat(5) + "ttm ")
  player.wait_beats(31)
  expect player.app.notice == "Okafor's crew has finished at its post at 20 m."
  expect player.app.game.tick == 31 and not player.app.is_paused
}

test "the list shows who's chosen and each order, and the map the chosen crew's post" {
  var player = Player.new()
  player.press("c".repeat(7) + "\t" + down + right + "ttm\tz")
  var screen = player.press("{each(1..=5)}")
  expect [
    " 1*Pascoe walking to 20 m",
    ">2↑Okafor standing by",
    " 3 Rojas ",
    " 9 Bevan  no free face",
  ].all(text => screen.contains(text))
  expect screen.contains("Crews  * posted  ↑ called up") and not screen.contains(":░")

  screen = player.press("\t".repeat(8))
  expect screen.contains(">1*Pascoe") and screen.contains("░░" + ":░".repeat(11) + "░░")
  expect not player.press(escape).contains(":░")
}

test "the report gives each order, and says if it's set aside" {
  var player = Player.new()
  player.press("cc\t" + down + right + "tt" + down + "m\tz\tz")
  edit campaign = player.app.game
  campaign.mine.workings.open_up(cell_at(0, 2))
  campaign.crews[2].at = cell_at(0, 2)
  screen = player.press("r")
  expect [
    "1 Pascoe (posted at 40 m) is walking",
    "2 Okafor (called up) is standing by",
    "3 Rojas (called up, but that's set aside) is cut off",
    "4 Lahti is walking",
  ].all(text => screen.contains(text))
}

// Under the referee

// Freeing the crews that are fleeing, resting or shut in changes nothing that any crew does.
fn expect_safety_first(game: Game) {
  var freed = copy game.crews
  for edit each in freed { each.order = :free }
  unordered = duties.step(freed, game.mine, game.ore)
  for at, edit each in freed {
    is_bound = reaches_surface(each.at, cell => can_enter(game.mine, cell))
      and unordered[at].duty is not :withdrawing(_) | :resting(_, _)
    if is_bound { each.order = game.crews[at].order }
  }

  expect duties.step(freed, game.mine, game.ore).map(each => (each.at, each.duty))
    == duties.step(game.crews, game.mine, game.ore).map(each => (each.at, each.duty))
}

test "in any tunnels, crews that are posted and called up keep the rules, and safety comes first" (
  bytes: [u8; 64],
  floods: [u8; 8],
  starts: [u8; 3],
  rock: Rock,
  marks: [u8; 6],
  moves: [(Move, [Command; 2], u8); 10],
) {
  set_time_limit(120s)
  var game = tangled_game(bytes, floods, starts, rock), referee = Referee {}
  for mark in marks { make_move(edit game, :mark(mark)) }
  for (move, commands, wait) in moves {
    make_move(edit game, move)
    for command in commands { give_command(edit game, command) }
    expect_safety_first(game)
    referee.watch(edit game, wait % 30)
    expect_safety_first(game)
  }
}
