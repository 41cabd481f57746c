// A crew: where it stands, what it's doing and what it was told. Its duty holds the reason that it
// isn't digging, and duties.stet chooses that.
import ./calendar { ticks_per_day }
import ./grid { Cell, depth_in_meters }
import ./hazards { Danger }
import ./jobs { Holdup }
import ./mine { Mine }
import ./routes { has_way_out }
import ./walks { Walks }

// A crew that's trapped in danger for this long is lost.
pub const endurance_ticks = 3 * ticks_per_day

// Follows the explanation of a crew that works on while it's shut in.
pub const no_way_out = "It has no way out."

pub type Duty =
  | digging(face: Cell)
  | walking(face: Cell)
  | waiting_for_carts
  | idle(Holdup)
  | cut_off  // safe for now, but with no work and no way out
  | withdrawing(Danger)
  | trapped(Danger, ticks: Size)
  | resting(Danger, ticks_left: Size)
  | coming_up
  | standing_by

// What the player last told a crew to do.
pub type StandingOrder = free | posted(Cell) | called_up

// The worst that a crew has met since it lost its last way out.
pub type Emergency = shut_in | endangered

pub data Crew {
  name: Text,
  at: Cell,
  duty: Duty = :idle(:nothing_marked),
  emergency: Emergency? = none,  // none while it has a way out
  order: StandingOrder = :free,
  standby_ticks: Size = 0,  // the whole ticks in a row that it has spent called up on the surface
}

// It has no way out, and its duty doesn't say so.
pub fn Crew.is_working_shut_in(self, exits: Walks) -> Bool {
  @duty is :digging(_) | :walking(_) | :waiting_for_carts and not has_way_out(exits, @at)
}

// An emergency only gets worse, until there's a way out again.
pub fn Crew.update_emergency(edit self, exits: Walks) {
  @emergency = if has_way_out(exits, @at) {
    none
  } else if @duty is :trapped(_, _) {
    :endangered
  } else {
    @emergency else :shut_in
  }
}

pub fn Crew.post(self) -> Cell? {
  if @order is :posted(post) { post } else { none }
}

pub fn Crew.is_lost(self) -> Bool { @duty is :trapped(_, ticks) and ticks >= endurance_ticks }

pub fn Crew.has_one_day_left(self) -> Bool {
  @duty is :trapped(_, ticks) and ticks == endurance_ticks - ticks_per_day
}

pub fn StandingOrder.describe(self) -> Text {
  match self {
    :free => "free"
    :posted(post) => "posted at {depth_in_meters(post)} m"
    :called_up => "called up"
  }
}

// What the crew is doing or why it has stopped, to follow its name.
pub fn Crew.explain(self, mine: Mine) -> Text {
  is_posted = @order is :posted(_)
  match @duty {
    :digging(face) => "is digging at {depth_in_meters(face)} m"
    :walking(face) => "is walking to a face at {depth_in_meters(face)} m"
    :waiting_for_carts => "has stopped: its tubs are full, and no cart has come"
    :idle(:nothing_marked) if is_posted => "has stopped: nothing is marked at its post"
    :idle(:out_of_reach) if is_posted =>
      "has stopped: no tunnel leads to the marked rock at its post"
    :idle(:faces_taken) if is_posted =>
      "has stopped: other crews have every face at its post in reach"
    :idle(:nothing_marked) => "has stopped: nothing is marked for digging"
    :idle(:out_of_reach) => "has stopped: no tunnel leads from here to the marked rock"
    :idle(:faces_taken) => "has stopped: other crews have every face it can reach"
    :idle(:unsafe(danger)) => "won't go to the face: {danger.describe()}"
    :cut_off if routes.is_walled_in(mine, @at) => "is cut off: every way out has been filled in"
    :cut_off => "is cut off: water or a fall blocks every way out"
    :withdrawing(danger) => "is withdrawing from {danger.describe()}"
    :trapped(danger, _) => "is TRAPPED, with no way out of {danger.describe()}"
    :resting(danger, _) => "is resting, after fleeing {danger.describe()}"
    :coming_up => "is coming up, as you ordered"
    :standing_by => "is standing by on the surface"
  }
}

// The same in at most 20 columns.
pub fn Crew.brief(self) -> Text {
  is_posted = @order is :posted(_)
  match @duty {
    :digging(face) => "digging, {depth_in_meters(face)} m"
    :walking(face) => "walking to {depth_in_meters(face)} m"
    :waiting_for_carts => "waiting for carts"
    :idle(:nothing_marked) if is_posted => "no marks at its post"
    :idle(:out_of_reach) if is_posted => "no way to its marks"
    :idle(:faces_taken) if is_posted => "no free face at post"
    :idle(:nothing_marked) => "nothing is marked"
    :idle(:out_of_reach) => "can't reach marks"
    :idle(:faces_taken) => "no free face"
    :idle(:unsafe(danger)) => "won't go: {danger.brief()}"
    :cut_off => "CUT OFF"
    :withdrawing(danger) => "fleeing {danger.brief()}"
    :trapped(danger, _) => "TRAPPED, {danger.brief()}"
    :resting(danger, _) => "resting, {danger.brief()}"
    :coming_up => "coming up"
    :standing_by => "standing by"
  }
}
