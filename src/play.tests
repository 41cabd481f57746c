// Plays games for tests, with no screen. Import Playable to get its methods on a Game.
import ./actions { Action }
import ./calendar { ticks_per_day }
import ./game { Game }
import ./grid { Cell }
import ./saves

// The tick at a time such as "23:50". Day 1 begins at 06:00, and a tick is ten minutes.
pub fn tick_at(day: Int, time: Str) -> Int {
  hours = time[..2].to_int() else panic("it has no hours")
  minutes = time[3..].to_int() else panic("it has no minutes")
  ((day - 1) * 24 + hours - 6) * 6 + minutes / 10
}

pub fn midnight_after(day: Int) -> Int { tick_at(day + 1, "00:00") }

expect tick_at(1, "06:00") == 0 and tick_at(1, "23:50") == 107 and midnight_after(1) == 108

pub trait Playable {
  state(self) -> read Game

  // Returns what the player is told, whether it's done or refused. Where a refusal should fail the
  // test, call actions.carry_out instead.
  act(edit self, action: Action) -> ignorable Text

  step(edit self)
}

Game is Playable {
  fn state(self) -> read Game { self }

  fn act(edit self, action: Action) -> ignorable Text {
    actions.carry_out(edit self, action) catch e { e.reason }
  }

  fn step(edit self) { Game.step(edit self) }
}

pub fn Playable.run_ticks(edit self, ticks: Int) {
  for _ in 0..ticks { @step() }
}

pub fn Playable.run_to(edit self, tick: Int) {
  @run_ticks(tick - @state().tick)
  expect @state().tick == tick
}

// Returns the tick on which it comes true, which has to be in the campaign's first three days.
pub fn Playable.run_until(edit self, is_done: fn(Game) -> Bool) -> ignorable Int {
  while not is_done(@state()) {
    expect @state().tick < 3 * ticks_per_day
    @step()
  }

  @state().tick
}

pub fn Playable.run_until_open(edit self, cell: Cell) -> ignorable Int {
  @run_until(game => game.mine.workings.is_open(cell))
}

pub fn loaded(contents: [u8]) -> Game { saves.decode(contents) else panic("it didn't load") }

pub fn reloaded(game: Game) -> Game { loaded(saves.encode(game)) }

// A game with a twin that's played alike. Every so many ticks the twin is saved and loaded, and
// then it has to be the same as the game.
pub type Trial { pub readonly game: Game, twin: Game, reload_every: Int, ticks_run: Int = 0 }

pub fn Trial.new(game: Game, reload_every: Int = 1) -> Trial {
  Trial { game, twin: game, reload_every }
}

pub Trial is Playable {
  fn state(self) -> read Game { @game }

  fn act(edit self, action: Action) -> ignorable Text {
    @twin.act(action)
    @game.act(action)
  }

  fn step(edit self) {
    @game.step()
    @twin.step()
    @ticks_run += 1
    if @ticks_run % @reload_every == 0 {
      @twin = reloaded(@twin)
      expect @twin == @game
    }
  }
}
