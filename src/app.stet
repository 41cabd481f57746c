// A sitting: the game, and the cursor, pen and clock with which the player runs it.
import ./actions { Action }
import ./crew { StandingOrder }
import ./cutaway { Lens }
import ./game { Game, shaft_head }
import ./grid { Cell, Direction, neighbor }
import ./workings { Mark }

// The clock runs `ticks` ticks of the game in each `period`.
pub table Speed | symbol: Str | period: Duration | ticks: Int {
  slow          | ">"         | 160ms            | 1
  brisk         | ">>"        | 60ms             | 1
  fast          | ">>>"       | 60ms             | 3
  racing        | ">>>>"      | 60ms             | 9
}

pub table Page | title: Str {
  story        | "Deep Copper Mine"
  keys         | "Keys"
  report       | "Report"
  alarms       | "Alarms"
  ending       | "The end"
}

// Where Tab has got to in the list of crews.
pub type TabStop =
  // This crew takes orders. It's kept by name, since its index changes when an earlier crew goes.
  | chosen(name: Text)
  // Esc has ended the choice, but not the round. Tab goes on from this place in the list, and the
  // crew there still answers for a cell that it shares.
  | let_go(index: Size)

pub data App {
  game: Game,
  cursor: Cell = shaft_head,
  pen: Mark? = none,  // the mark that the cursor leaves as it moves
  tab_stop: TabStop? = none,
  lens: Lens = :mine,
  speed: Speed = :slow,
  is_paused: Bool = true,
  page: Page? = none,
  notice: Text = "",
  is_warning: Bool = false,
  wants_save: Bool = false,
}

pub fn App.new(take game: Game) -> App {
  page: Page? = if game.ending is not none {
    :ending
  } else if game.tick == 0 {
    :story
  } else {
    none
  }

  App { game, page }
}

pub fn App.start_again(edit self) { self = App.new(Game.new(@game.seed +% 1)) }

pub fn App.tell(edit self, notice: Str, is_warning: Bool = false) {
  (@notice, @is_warning) = (notice, is_warning)
}

pub fn App.act(edit self, action: Action) {
  // A new crew may get the name of a chosen one that has gone, and mustn't get the choice with it.
  if action is :hire and @tab_index() is none { @tab_stop = none }

  answer = actions.carry_out(edit @game, action) catch e {
    return @tell(e.reason, is_warning: true)
  }

  if not answer.is_empty() { @tell(answer) }
}

pub fn App.instruct_chosen_crew(edit self, standing: StandingOrder) {
  index = @chosen_crew() else return @tell("Press Tab to choose a crew.", is_warning: true)
  @act(:instruct(index, standing))
}

pub fn App.move(edit self, direction: Direction, cells: Int) {
  for _ in 0..cells {
    @cursor = neighbor(@cursor, direction) else return
    if @pen is some(mark) { @act(:mark(@cursor, mark)) }
  }
}

// Puts this pen down, or lifts it if it's down already.
pub fn App.toggle_pen(edit self, mark: Mark) {
  @pen = if @pen == mark { none } else { mark }
  if @pen is not none { @act(:mark(@cursor, mark)) }
}

pub fn App.change_speed(edit self, by: Int) { @speed = Speed.all.get(Int(@speed) + by) else @speed }

// Goes through the crews by number, since several may share a cell.
pub fn App.visit_next_crew(edit self) {
  if @game.crews.is_empty() { return }
  next = if @tab_index() is some(last) { (last + 1) % @game.crews.size } else { 0 }
  (@cursor, @pen) = (@game.crews[next].at, none)
  @tab_stop = :chosen(@game.crews[next].name)
}

// Returns none before the first Tab, and if the chosen crew has since been paid off or lost.
fn App.tab_index(self) -> Size? {
  match try @tab_stop {
    :chosen(name) => @game.crews.find_where(crew => crew.name == name)
    :let_go(index) => index
  }
}

pub fn App.chosen_crew(self) -> Size? {
  if @tab_stop is some(:chosen(_)) { @tab_index() } else { none }
}

// Lifts the pen, or if none is down, leaves no crew chosen.
pub fn App.let_go(edit self) {
  if @pen is none and @chosen_crew() is some(index) { @tab_stop = :let_go(index) }
  @pen = none
}

// The index of the crew that answers for the cursor's cell.
pub fn App.crew_at_cursor(self) -> Size? {
  if @tab_index() is some(asked) and @game.crews.get(asked)?.at == @cursor { return asked }
  @game.crews.find_where(crew => crew.at == @cursor)
}

pub fn App.visit_last_trouble(edit self) {
  news = @game.news.last_where(news => news.place is not none) else return @tell("All is quiet.")
  (@cursor, @pen) = (news.place else panic("it has a place"), none)
  @tell(news.text)
}

// Runs one beat of the clock, which stops at an alarm or at the end of the campaign.
pub fn App.beat(edit self) {
  for _ in 0..@speed.ticks {
    if @is_paused { return }
    @game.step()
    latest = @game.latest_news()
    if latest.count(news => news.is_alarm) >= 2 { @page = :alarms }
    if @game.ending is not none { (@is_paused, @page) = (true, :ending) }
    for news in latest.sorted_by(news => news.is_alarm) {
      @tell(news.text, is_warning: news.is_alarm)
      if news.is_alarm { @is_paused = true }
    }
  }
}
