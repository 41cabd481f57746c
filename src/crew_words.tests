// What the player is told about a crew. Its alarms are in alarms.tests.
import ./crew { Duty }
import ./grid { cell_at, width }
import ./player { Player, digging_the_vein, down, right, shift_down, unwrapped, up }
import ./sketch { game_of, mine_of, shaft_at }

test "each duty has its own words, in full and in brief" {
  (face, heat) = (cell_at(3, 5), Danger { hazard: :heat, at: cell_at(2, 5), reading: 36 })
  (duty, words, listed): (Duty, Str, Str) = each(
    (:digging(face), "is digging at 100 m", "digging, 100 m"),
    (:walking(face), "is walking to a face at 100 m", "walking to 100 m"),
    (
      :waiting_for_carts,
      "has stopped: its tubs are full, and no cart has come",
      "waiting for carts",
    ),
    (:idle(:nothing_marked), "has stopped: nothing is marked for digging", "nothing is marked"),
    (
      :idle(:out_of_reach),
      "has stopped: no tunnel leads from here to the marked rock",
      "can't reach marks",
    ),
    (:idle(:faces_taken), "has stopped: other crews have every face it can reach", "no free face"),
    (:idle(:unsafe(heat)), "won't go to the face: heat (36°C) at 100 m", "won't go: heat 36°C"),
    (:cut_off, "is cut off: water or a fall blocks every way out", "CUT OFF"),
    (:withdrawing(heat), "is withdrawing from heat (36°C) at 100 m", "fleeing heat 36°C"),
    (
      :trapped(heat, 0),
      "is TRAPPED, with no way out of heat (36°C) at 100 m",
      "TRAPPED, heat 36°C",
    ),
    (:resting(heat, 1), "is resting, after fleeing heat (36°C) at 100 m", "resting, heat 36°C"),
    (:coming_up, "is coming up, as you ordered", "coming up"),
    (:standing_by, "is standing by on the surface", "standing by"),
  )
  crew = Crew { name: "Pascoe", at: heat.at, duty }
  under_fall = mine_of("%\n" + ".\n".repeat(3) + ".".repeat(width))
  expect explain(crew, under_fall) == words
  expect listing(crew, routes.ways_out(mine_of("..." + "\n...".repeat(4)))).text == listed
}

test "a posted crew says that its reason is about its post" {
  (holdup, words, listed): (Holdup, Str, Str) = each(
    (:nothing_marked, "nothing is marked at its post", "no marks at its post"),
    (:out_of_reach, "no tunnel leads to the marked rock at its post", "no way to its marks"),
    (:faces_taken, "other crews have every face at its post in reach", "no free face at post"),
  )
  crew = Crew { name: "Pascoe", at: 0, duty: :idle(holdup), order: :posted(0) }
  expect explain(crew, mine_of("")) == "has stopped: {words}"
  expect listing(crew, routes.ways_out(mine_of(""))).text == listed
}

test "Tab finds a crew, which says why it has stopped" {
  var player = Player.new()
  expect player.press(shift_down + "\t").contains("Pascoe's crew has stopped: nothing is marked")
}

test "while the clock is paused, what the crews say keeps up with each action" {
  var player = Player.new()
  var screen = player.press(down.repeat(4) + right.repeat(3) + "vc")
  expect not screen.contains("nothing is marked")
  expect screen.contains("1 Pascoe walking to 80 m") and screen.contains("3 Rojas  no free face")
  expect player.press("\t").contains("Pascoe's crew is walking to a face at 80 m.")
  expect player.press("r").contains("3 Rojas has stopped: other crews have every face")

  // With its first cell unmarked, no tunnel touches the rest of the vein.
  screen = player.press("\r" + down.repeat(4) + right.repeat(3) + "x")
  expect screen.contains("1 Pascoe can't reach marks") and player.app.game.tick == 0
}

test "whatever work a crew has, the list, Tab and the report say just when it has no way out" {
  (distance, tubs, words) = each(
    (0, 0, "is digging at 80 m."),
    (2, 0, "is walking to a face at 80 m."),
    (0, 3, "has stopped: its tubs are full, and no cart has come."),
  )
  var player = digging_the_vein()
  player.press(each("", "\tm"))
  edit campaign = player.app.game
  for _ in 0..tubs {
    campaign.ore.fill_tub(shaft_at(80) + 4, 10, campaign.crews[0].at)
  }

  campaign.crews[0].at -= distance
  (has_fallen, is_flooded) = (each(false, true), each(false, true))
  if has_fallen { campaign.mine.workings.collapse(shaft_at(20)) }
  campaign.mine.workings.mark(shaft_at(20), :unmarked)
  if is_flooded { campaign.mine.water.seep(shaft_at(40), 7500) }

  is_cut_off = has_fallen or is_flooded
  screen = player.press("\t")
  expect screen.contains("Pascoe CUT OFF") == is_cut_off
  expect screen.contains("Pascoe's crew {words}")
  expect screen.contains("It has no way out.") == is_cut_off
  expect screen.contains("q quit") == not (is_cut_off and tubs == 3)  // That takes a second line.
  player.press(up)
  expect unwrapped(player.press("r")).contains("{words} It has no way out.") == is_cut_off
}

test "a crew isn't said to be cut off once another has dug through to it" {
  var game = game_of(".\n%\n.")
  game.crews = [
    Crew { name: "Pascoe", at: cell_at(0, 1) },
    Crew { name: "Okafor", at: cell_at(0, 3) },
  ]
  while not game.mine.workings.is_open(cell_at(0, 2)) {
    expect explain(game.crews_now()[1], game.mine)
      == "is cut off: water or a fall blocks every way out"
    game.step()
  }

  expect game.crews_now()
    .all(each => explain(each, game.mine) == "has stopped: nothing is marked for digging")
}
