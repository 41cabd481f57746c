// A campaign. This one value is all of its state, and `step` uses nothing else, not even a clock or
// a random source. So a copy of a game always carries on just as the original would.
import bytes { Bytes }
import random
import ./accounts { Accounts, dollars }
import ./calendar { day_of, is_midnight }
import ./climate { Fouling }
import ./crew { Crew }
import ./crew_words
import ./duties
import ./geology { shaft_column }
import ./grid { Cell, cell_at, cell_count, depth_in_meters }
import ./haulage
import ./hazards
import ./mine { Mine }
import ./mishaps { Mishap }
import ./ore { Ore }
import ./posts
import ./power { Priority, Speeds }
import ./routes
import ./wages
import ./water { Water }
import ./workings { Workings }

// To win, sell this many kilograms and repay the loan, by the end of the last day.
pub const copper_goal = 200_000
pub const last_day = 180

pub const shaft_head = cell_at(shaft_column, 0)

pub const crew_names: [Str; 9] = [
  "Pascoe", "Okafor", "Rojas", "Lahti", "Mwale", "Novak", "Quispe", "Tanaka", "Bevan",
]

// How much air a crew uses, as a Fouling's amount.
const breathing = 4500
const compensation = 40_000
const kept_news = 100

pub table Ending | headline: Str {
  won            | "The mine is yours, free and clear"
  foreclosed     | "The bank has foreclosed on your overdraft"
  out_of_time    | "The lease has run out"
}

// An alarm is news that should stop the clock.
pub data News { tick: Size, text: Text, is_alarm: Bool, place: Cell? }

type Traffic = List<Size> where it.size == cell_count

pub data Game {
  seed: Int,
  tick: Size = 0,
  mine: Mine,
  ore: Ore,
  crews: List<Crew> = [],  // with the duties of the last tick, so show the player `crews_now`
  crews_lost: Size = 0,
  accounts: Accounts = Accounts.new(),
  generated_power: Size = 120,  // in kilowatts
  priority: Priority = :pumps_first,
  // 100 for each cart that has entered, fading daily
  traffic: Traffic = List.filled(cell_count, 0),
  mishaps: List<Mishap> = [],
  news: List<News> = [],
  ending: Ending? = none,
}

pub Game is Bytes { is_saved = true }

pub fn Game.new(seed: Int) -> Game {
  inherited = Mine.inherited(seed)
  var game = Game { seed, ore: Ore.survey(inherited.geology), mine: inherited }
  for name in crew_names[..2] {
    game.crews.push(Crew { name, at: shaft_head })
    game.ore.add_cart(shaft_head)
  }

  game
}

// What the generators give, which is 60% during a power cut.
spec fn Game.available_power(self) -> Int {
  is_cut = @mishaps.any(mishap => mishap.trouble is :power_cut and mishap.start <= @tick)
  if is_cut { @generated_power * 60 / 100 } else { @generated_power }
}

pub fn Game.power_supply(self) -> Size {
  claim result == @available_power()

  is_cut = mishaps.current(self).has(:power_cut)
  if is_cut { @generated_power * mishaps.power_cut_percent / 100 } else { @generated_power }
}

pub fn Game.speeds(self) -> Speeds {
  claim result.suit(@available_power(), power.demand(@mine.workings), @priority)

  power.speeds(@power_supply(), power.demand(@mine.workings), @priority)
}

// The crews as the player should see them, with reasons that are true of the mine as it is now.
pub fn Game.crews_now(self) -> List<Crew> {
  claim duties.reasons_are_true(@mine, @ore, @crews, result)

  duties.reconsider(@crews, @mine, @ore)
}

// Whether the cell's rock held ore, and all of that has been dug out.
pub fn Game.is_worked_out(self, cell: Cell) -> Bool {
  @mine.geology.grade(cell) > 0 and @ore.unmined[cell] == 0
}

spec fn Game.meets_terms(self) -> Bool {
  @ore.sold >= 200_000 and @accounts.debt == 0 and @accounts.cash >= 0
}

pub fn Game.step(edit self) uses nothing {
  // Every machine runs at the speed that its share of the power allows.
  claim before Mine.step(_, given, _) { last Game.speeds returned allowed and given == allowed }
  claim before haulage.step(_, _, percent) {
    last Game.speeds returned allowed and percent == allowed.hoists
  }

  // Crews do only as much work as their conditions allow.
  claim before Workings.work(_, _, amount, _) {
    last hazards.joint_pace returned pace and amount == pace
  }

  // The ledgers carry on from the last tick, and only the pumps take water out.
  claim @ore.surveyed == old @ore.surveyed
  claim @mine.water.seeped >= old @mine.water.seeped
  claim never uses Water.pump except [Mine.step]

  // Whatever the day and the hour, no bill takes away a win, unless it's for a crew that's lost.
  claim if old @ending is none and (old self).meets_terms() and @crews_lost == old @crews_lost {
    @ending == :won
  }

  // Nothing less wins.
  claim if old @ending is none and @ending == :won { @meets_terms() }

  if @ending is not none { return }
  @tick += 1
  @end_finished_posts()
  for edit each in @crews { wages.count_standby(edit each) }
  var rng = random.stream(@seed, @tick)
  mishaps.step(edit self, edit rng)
  speeds = @speeds()
  @accounts.meter(min(@power_supply(), power.demand(@mine.workings).total()))
  @mine.step(speeds, @foulings())
  @move_crews()
  @dig()
  @end_emergencies()
  @haul(speeds.hoists)
  if is_midnight(@tick) and not @has_won() { @close_day(edit rng) }
  @ending = @verdict()
}

pub fn Game.announce(edit self, text: Str, is_alarm: Bool = false, place: Cell? = none) {
  @news.push(News { tick: @tick, text, is_alarm, place })
  if @news.size > kept_news { _ = @news.remove(0) }
}

// The news of the tick that has just run.
pub fn Game.latest_news(self) -> List<News> { @news.filter(news => news.tick == @tick) }

fn Game.end_finished_posts(edit self) {
  for at in 0..@crews.size {
    post = @crews[at].post() else continue
    if posts.has_marks(post, @mine.workings) { continue }
    @crews[at].order = :free
    @announce("{@crews[at].name}'s crew has finished at its post at {depth_in_meters(post)} m.")
  }
}

fn Game.foulings(self) -> List<Fouling> {
  var foulings = @crews.map(crew => Fouling { cell: crew.at, amount: breathing })
  for trouble in mishaps.current(self) {
    if trouble is :gas(cell) { foulings.push(Fouling { cell, amount: mishaps.gas_fouling }) }
  }

  foulings
}

fn Game.move_crews(edit self) {
  claim @crews_lost > old @crews_lost or @accounts == old @accounts

  var moved = duties.step(@crews, @mine, @ore)
  exits = routes.ways_out(@mine)
  for edit each in moved { each.update_emergency(exits) }
  before = replace(edit @crews, moved.filter(each => not each.is_lost()))
  for at, after in moved { @report_on(before[at], after) }
}

fn Game.report_on(edit self, before: Crew, after: Crew) {
  // Nothing worse befalls a crew without an alarm.
  claim if after.is_lost()
      or after.has_one_day_left()
      or (after.emergency is not none and after.emergency != before.emergency) {
    @news.last() is some(latest) and latest.is_alarm and latest.tick == @tick
  }

  // An emergency that goes on as it was is no news.
  claim if after.emergency is not none and after.emergency == before.emergency {
    after.is_lost() or after.has_one_day_left() or @news == old @news
  }

  // Only a loss costs anything.
  claim @crews_lost > old @crews_lost
    or (@crews_lost == old @crews_lost and @accounts == old @accounts)

  if after.is_lost() {
    @crews_lost += 1
    @accounts.charge(compensation)
    @announce("{after.name}'s crew is lost. You pay {dollars(compensation)} to the families.", true)
    return
  }

  if after.emergency is none {
    sets_out = after.duty is :withdrawing(_) and before.duty is not :withdrawing(_)
    if sets_out { @announce(crew_words.news(after, @mine), place: after.at) }
  } else if after.emergency != before.emergency {
    @announce(crew_words.news(after, @mine), is_alarm: true, place: after.at)
  }

  if after.has_one_day_left() {
    @announce(
      "{after.name}'s crew can last one more day at {depth_in_meters(after.at)} m.",
      is_alarm: true,
      place: after.at,
    )
  }
}

// Where two crews dig one face, the first does the work of both, and gets the tubs.
fn Game.dig(edit self) {
  for at, digger in @crews {
    :digging(face) = digger.duty else continue
    if @crews[..at].any(other => other.duty == digger.duty) { continue }
    partner = @crews[at + 1..].first_where(other => other.duty == digger.duty)?.at
    pace = hazards.joint_pace(@mine, digger.at, partner)
    is_rubble = @mine.workings.is_dug(face)
    effort = if is_rubble { geology.rubble_effort } else { @mine.geology.effort(face) }
    if not @mine.workings.work(face, pace, effort) { continue }
    if @ore.unmined[face] > 0 { @ore.fill_tub(face, @mine.geology.grade(face), digger.at) }
    if @ore.unmined[face] == 0 {
      @mine.workings.open_up(face)
      @mine.climate.spread(digger.at, face)
    }
  }
}

// A way out that has just been dug ends an emergency, even if the next tick closes it again.
fn Game.end_emergencies(edit self) {
  exits = routes.ways_out(@mine)
  for edit each in @crews {
    if routes.has_way_out(exits, each.at) { each.emergency = none }
  }
}

fn Game.haul(edit self, hoist_percent: Int) {
  claim if (old self).meets_terms() { @meets_terms() }

  sold_before = @ore.sold
  for cell in haulage.step(edit @ore, @mine, hoist_percent) { @traffic[cell] += 100 }
  @accounts.sell_copper(@ore.sold - sold_before)
}

fn Game.close_day(edit self, edit rng: random.Rng) {
  @accounts.close_day(@crews.sum(each => wages.due(each)), edit rng)
  for edit passes in @traffic { passes /= 2 }

  overdrawn = @accounts.days_overdrawn
  if 0 < overdrawn < accounts.overdraft_days {
    days = (accounts.overdraft_days - overdrawn).with_noun("day", "days")
    @announce("You're overdrawn. The bank will foreclose in {days}.", is_alarm: overdrawn % 5 == 1)
  }

  days_left = last_day + 1 - day_of(@tick)
  if days_left is 30 | 10 | 1 {
    @announce("The lease ends in {days_left.with_noun("day", "days")}.", is_alarm: true)
  }
}

fn Game.has_won(self) -> Bool {
  @ore.sold >= copper_goal and @accounts.debt == 0 and @accounts.cash >= 0
}

fn Game.verdict(self) -> Ending? {
  if @has_won() {
    :won
  } else if @accounts.days_overdrawn >= accounts.overdraft_days {
    :foreclosed
  } else if day_of(@tick) > last_day {
    :out_of_time
  } else {
    none
  }
}
