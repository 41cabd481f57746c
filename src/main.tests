// These tests run the real main on a simulated machine, where waiting takes no time.
import file_details
import tasks
import extra/tui
import server/scenarios {
  HostProcess, becomes_true, main_host, read_file_bytes, run_command, start_command, write_file,
}
import ./actions
import ./calendar
import ./grid { cell_at }
import ./mishaps { Mishap, Trouble }
import ./play { Playable }
import ./player { message }
import ./sketch { junction, shaft_at }

const save_file = "/saves/deep-copper/campaign.save"

fn with_machine(scene: fn()) {
  scenarios.run(main, autostart: false, settings: ["XDG_DATA_HOME=/saves"], scene)
}

fn screen(sitting: HostProcess) -> Text {
  var pane = tui.Pane.new(80, 24, 0)
  _ = pane.push(sitting.terminal_output().bytes)
  pane.frame(0).text()
}

// Types the keys, and waits for the screen to show the text.
fn press(sitting: HostProcess, keys: Str, expected: Str) {
  sitting.type_text(keys)
  expect becomes_true(2s, () => screen(sitting).contains(expected))
}

// Starts a new campaign and hires a third crew.
fn start_and_hire(arguments: Str = "") -> HostProcess {
  sitting = start_command(arguments, has_terminal: true)
  press(sitting, "", "Your aunt")
  press(sitting, "\rc", "3 Rojas")
  sitting
}

fn saved_game(file: Str = save_file) -> Game? { saves.decode(try read_file_bytes(file)) }

test "q saves, and the next sitting carries on from there" with scenarios {
  with_machine(() => {
    first = start_and_hire("--seed 7")
    first.type_text(" ")
    _ = tasks.sleep(1s)
    first.type_text(" q")
    expect first.wait_for_exit(1s) == 0
    saved = saved_game() else panic("it wasn't saved")
    expect saved.seed == 7 and saved.tick > 0

    second = start_command("", has_terminal: true)
    press(second, "", "{calendar.time_of(saved.tick)} PAUSED  Cash $32,000")
    second.type_text("q")
    expect second.wait_for_exit(1s) == 0 and saved_game() == saved
  })
}

test "a campaign that's reopened in the thick of things runs on just as it would have"
    with scenarios {
  var game = Game.new(7)
  _ = actions.carry_out(edit game, :mark_vein(cell_at(12, 4)))
  for trouble in [Trouble.power_cut, :inrush(cell_at(9, 5)), :gas(cell_at(9, 1))] {
    game.mishaps.push(Mishap { trouble, start: 75, end: 400 })
  }

  game.run_to(80)
  expect not game.ore.tubs.is_empty() or game.ore.carts.any(cart => cart.copper > 0)
  with_machine(() => {
    write_file(save_file, saves.encode(game))
    sitting = start_command("", has_terminal: true)
    press(sitting, "", "PAUSED")
    sitting.type_text(" ")
    _ = tasks.sleep(3s)
    sitting.type_text("q")
    expect sitting.wait_for_exit(1s) == 0
    resumed = saved_game() else panic("it wasn't saved")
    expect resumed.tick > game.tick

    var unbroken = copy game
    unbroken.run_to(resumed.tick)
    expect resumed == unbroken
  })
}

test "Ctrl-C saves, but isn't a success" with scenarios {
  with_machine(() => {
    sitting = start_and_hire()
    sitting.type_text("\x03")
    expect sitting.wait_for_exit(1s) == 130 and saved_game()?.crews.size == 3
  })
}

test "a signal saves the game, and the terminal is put back" with scenarios {
  with_machine(() => {
    sitting = start_and_hire()
    sitting.signal(each(:term, :hup))
    expect sitting.wait_for_exit(6s) is not none and saved_game()?.crews.size == 3
    expect sitting.terminal_output().contains("\x1b[?1049l")
  })
}

test "s saves at once, and the game saves itself every half minute" with scenarios {
  with_machine(() => {
    sitting = start_and_hire()
    press(sitting, "s", "Saved.")
    expect saved_game()?.crews.size == 3
    press(sitting, "c", "4 Lahti")
    _ = tasks.sleep(31s)
    sitting.signal(:kill)
    expect saved_game()?.crews.size == 4
  })
}

test "a campaign opens in only one window, but another can run beside it" with scenarios {
  with_machine(() => {
    first = start_and_hire()
    second = start_command("", has_terminal: true)
    other = start_and_hire("other")
    expect second.wait_for_exit(2s) == 1 and screen(second).contains("open in another window")
    for sitting in [first, other] { sitting.type_text("q") }
    expect first.wait_for_exit(1s) == 0 and other.wait_for_exit(1s) == 0
  })
}

test "a full disk is reported, and leaves the last save as it was" with scenarios {
  with_machine(() => {
    sitting = start_and_hire()
    press(sitting, "s", "Saved.")
    main_host().edit_disk(disk => { disk.free_bytes = 0 })
    press(sitting, "cs", "Not saved")
    sitting.type_text("q")
    expect sitting.wait_for_exit(1s) == 1 and screen(sitting).contains("the game wasn't saved")
    expect saved_game()?.crews.size == 3
  })
}

test "a damaged save is reported and left alone" with scenarios {
  with_machine(() => {
    write_file(save_file, "not a game")
    sitting = start_command("", has_terminal: true)
    expect sitting.wait_for_exit(1s) == 1 and screen(sitting).contains("is damaged")
    expect read_file_bytes(save_file) == copy "not a game".bytes
  })
}

test "a save that can't be opened is reported and left alone" with scenarios {
  with_machine(() => {
    write_file(save_file, saves.encode(Game.new(7)))
    main_host().edit_disk(disk => { disk.denied = [save_file] })
    sitting = start_command("", has_terminal: true)
    expect sitting.wait_for_exit(1s) == 1 and screen(sitting).contains("can't read the saved game")
    main_host().edit_disk(disk => { disk.denied = [] })
    expect saved_game() == Game.new(7)
  })
}

test "another seed doesn't replace a saved campaign" with scenarios {
  with_machine(() => {
    write_file(save_file, saves.encode(Game.new(7)))
    expect run_command("--seed 8").stderr.contains("has seed 7") and saved_game() == Game.new(7)
  })
}

test "it says so if there's no terminal, or the name won't do" with scenarios {
  with_machine(() => {
    result = run_command("")
    expect result.exit_code == 1 and result.stderr.contains("can't use the terminal")
    expect run_command("../up").stderr.contains("can't open that campaign")
  })
}

const real_file = "/saves/deep-copper/real.save"

fn make_link(target: Path, at: Path) {
  main_host().run_function(() => file_details.make_symlink(target, at) catch e { panic("{e}") })
}

fn link_target(at: Path) -> Text? {
  main_host().run_function(() => (file_details.link_target(at) catch _ { return none }).into_text())
}

test "a save that's a link is refused before the screen opens, but its target isn't"
    with scenarios {
  with_machine(() => {
    write_file(real_file, saves.encode(Game.new(7)))
    make_link("real.save", "/saves/deep-copper/linked.save")
    refused = start_command("linked", has_terminal: true)
    expect refused.wait_for_exit(1s) == 1
    expect refused.terminal_output().contains("is a symbolic link")
    expect not refused.terminal_output().contains("\x1b[?1049h")
    expect link_target("/saves/deep-copper/linked.save") == "real.save"
    expect read_file_bytes(real_file) == saves.encode(Game.new(7))

    sitting = start_and_hire("real")
    sitting.type_text("q")
    expect sitting.wait_for_exit(1s) == 0
    expect saved_game(real_file)?.crews.size == 3
  })
}

test "a save that's a link is refused and left alone, wherever it leads" with scenarios {
  with_machine(() => {
    good = saves.encode(Game.new(7))
    for file in [real_file, "/saves/deep-copper/old/real.save", "/elsewhere/real.save"] {
      write_file(file, good)
    }

    write_file("/saves/deep-copper/damaged.save", "not a game")
    make_link("real.save", "/saves/deep-copper/second.save")
    targets: List<Path> = [
      "real.save", "/saves/deep-copper/real.save", "old/real.save", "/elsewhere/real.save",
      "second.save", "damaged.save", "missing.save", "old", "campaign.save",
    ]

    make_link(targets[each(0..targets.size)], "/saves/deep-copper/campaign.save")
    target = link_target("/saves/deep-copper/campaign.save")
    sitting = start_command("", has_terminal: true)
    expect sitting.wait_for_exit(1s) == 1
    expect sitting.terminal_output().contains("is a symbolic link")
    expect target is not none and link_target("/saves/deep-copper/campaign.save") == target
    expect read_file_bytes(real_file) == good
    expect read_file_bytes("/saves/deep-copper/missing.save") is none
  })
}

test "a campaign still opens and saves if only its folder is a link" with scenarios {
  with_machine(() => {
    write_file("/elsewhere/campaign.save", saves.encode(Game.new(7)))
    write_file("/saves/other", "")
    make_link("/elsewhere", "/saves/deep-copper")
    sitting = start_and_hire()
    sitting.type_text("q")
    expect sitting.wait_for_exit(1s) == 0
    expect saved_game("/elsewhere/campaign.save")?.crews.size == 3
  })
}

test "a failed save's warning takes an alarm's place under the map, but the news keeps the alarm"
    with scenarios {
  var game = Game.new(7)
  game.crews[0].at = junction
  game.mine.workings.collapse(shaft_at(20))
  with_machine(() => {
    write_file(save_file, saves.encode(game))
    sitting = start_command("", has_terminal: true)
    press(sitting, "", "Your aunt")
    press(sitting, "\r ", "06:10 PAUSED")
    expect message(screen(sitting)).starts_with("Pascoe's crew is cut off")

    main_host().edit_disk(disk => { disk.free_bytes = 0 })
    _ = tasks.sleep(31s)
    expect message(screen(sitting)).starts_with("Not saved")
    expect screen(sitting).contains("Day 1 Pascoe's crew is cut")
    sitting.signal(:kill)
  })
}
