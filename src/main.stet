// deep-copper [CAMPAIGN] [--seed N]
//
// Runs the game on the terminal, and keeps the campaign saved.
import cli
import io
import screen_io { ScreenIo }
import settings
import terminal
import extra/term_ui as ui
import ./app { App }
import ./game { Game }
import ./saves
import ./view

// Dig ever deeper for copper. A campaign is saved as you play, and carries on when you name it
// again.
data Options {
  campaign: Text = "campaign",  // the campaign's name
  seed: Int?,                   // chooses the geology and the luck of a new campaign
}

Options is cli.Cli { campaign as "CAMPAIGN", seed as "--seed N" }

// How long the program has to finish after a signal such as SIGTERM.
const time_to_stop = 5s
const autosave_interval = 30s

// A save that can't be read is never overwritten, and nor is one that another window has open.
claim before saves.save(_, _) { saves.load returned _ and io.lock returned _ }
claim never uses files except [io.make_folders, io.lock, saves.load, saves.save]

// No sitting begins on a save that was refused.
claim before run_on_screen(_, _) { saves.load returned _ }

type Failure { message: LogLine }

fn save_folder() -> Path fails settings.Invalid | io.Error {
  folder = settings.path("XDG_DATA_HOME/deep-copper")
    else settings.path("HOME/.local/share/deep-copper")
    else fail settings.invalid("HOME", "it isn't set")
  io.make_folders(folder)
  folder
}

// A failure to save doesn't stop the game, since the player may be able to make room and try again.
fn keep_saved(path: Path, edit app: App) {
  is_asked = replace(edit app.wants_save, false)
  if ui.every("autosave", autosave_interval) or is_asked {
    saves.save(path, app.game) catch e { return app.tell("Not saved: {e}", is_warning: true) }
    if is_asked { app.tell("Saved.") }
  }
}

// Takes over the terminal, runs the view until it ends, and then puts the terminal back.
fn run_on_screen(path: Path, edit app: App) -> ui.Ending {
  (ending, received) = terminal.full_screen(time_to_stop, screen => with ScreenIo = screen.io() {
    options = ui.Options { uses_mouse: false, uses_alt: false }
    ui.run(edit app, options, (edit draft, edit provider) => with ui.View = edit provider {
      view.show(edit draft)
      keep_saved(path, edit draft)
    })
  })

  // If a signal stopped the program, it exits by that signal once main has returned.
  if received is some(signal) { Signals.exit_with_signal(signal) }
  ending
}

fn play(options: Options) -> ui.Ending {
  folder = save_folder() catch e { fail Failure { message: "can't keep saved games: {e}" } }
  path: Path = "{folder}/{options.campaign}.save"

  // Two sittings of one campaign would overwrite each other's saves.
  _lock = io.lock("{folder}/{options.campaign}.lock", wait: 1s) catch e {
    if e.reason is :busy {
      fail Failure { message: "that campaign is open in another window" }
    }

    fail Failure { message: "can't open that campaign: {e}" }
  }

  saved = saves.load(path) catch e {
    fail Failure {
      message: match e {
        saves.Damaged(_) => "{path.display()} is damaged, and has been left as it is"
        saves.Linked(_) =>
          "{path.display()} is a symbolic link, so the game couldn't be saved there"
        io.Error(problem) => "can't read the saved game: {problem}"
      },
    }
  }

  if saved is some(game) and options.seed is some(seed) and seed != game.seed {
    fail Failure { message: "that campaign has seed {game.seed}, so give the new one another name" }
  }

  var app = App.new(saved else Game.new(options.seed else Random.below(1_000_000)))
  ending = run_on_screen(path, edit app) catch e {
    fail Failure { message: "can't use the terminal: {e}" }
  }

  saves.save(path, app.game) catch e { fail Failure { message: "the game wasn't saved: {e}" } }
  ending
}

fn main() -> u8 {
  options = cli.read<Options>("deep-copper") catch e { return cli.report(e) }
  ending = play(options) catch failure { return io.report(1, "deep-copper: {failure.message}") }
  match ending {
    :quit => 0
    :interrupted => 130  // as a shell reports Ctrl-C
  }
}
