// What the player is told about a crew. That mostly goes by its duty. But a crew that loses its
// last way out works on if it has a face, so the crew list, its answer and its alarm each allow for
// that.
import ./crew { Crew, StandingOrder }
import ./grid { Cell, depth_in_meters }
import ./hazards { Danger }
import ./jobs { Holdup }
import ./mine { Mine }
import ./routes { has_way_out }
import ./walks { Walks }

pub table Tone | color: u8 {
  working      | 120
  stopped      | 221
  in_trouble   | 210
}

pub data Listing { text: Text, tone: Tone }

// For the crew list, where having no way out counts for more than any work.
pub fn listing(crew: Crew, exits: Walks) -> Listing {
  if is_working_shut_in(crew, exits) { return Listing { text: cut_off.brief, tone: :in_trouble } }
  Listing { text: wording(crew).brief, tone: tone(crew) }
}

// For Tab and the report. The first sentence follows the crew's name, and any other is a warning.
pub fn answer(crew: Crew, mine: Mine, exits: Walks) -> List<Text> {
  var sentences: List<Text> = ["{explain(crew, mine)}."]
  if is_working_shut_in(crew, exits) { sentences.push("It has no way out.") }
  sentences
}

// For the news that a crew is withdrawing, or that its emergency is new or worse.
pub fn news(crew: Crew, mine: Mine) -> Text {
  plight = if crew.emergency == :shut_in {
    explain_cut_off(crew, mine)
  } else {
    explain(crew, mine)
  }

  "{crew.name}'s crew {plight}."
}

// For the report, to go before the crew's answer. A free crew has none.
pub fn order_note(crew: Crew, exits: Walks) -> Text {
  if crew.order is :free { return "" }
  aside = if has_way_out(exits, crew.at) { "" } else { ", but that's set aside" }
  "({describe_order(crew.order)}{aside}) "
}

pub fn describe_order(order: StandingOrder) -> Text {
  match order {
    :free => "free"
    :posted(post) => "posted at {depth(post)}"
    :called_up => "called up"
  }
}

// It has no way out, and its duty doesn't say so.
fn is_working_shut_in(crew: Crew, exits: Walks) -> Bool {
  crew.duty is :digging(_) | :walking(_) | :waiting_for_carts and not has_way_out(exits, crew.at)
}

// The rest goes by the duty alone.

pub fn tone(crew: Crew) -> Tone {
  match crew.duty {
    :digging(_) | :walking(_) => :working
    :waiting_for_carts | :idle(_) | :resting(_, _) | :coming_up | :standing_by => :stopped
    :cut_off | :withdrawing(_) | :trapped(_, _) => :in_trouble
  }
}

// What the crew is doing or why it has stopped, to follow its name.
pub fn explain(crew: Crew, mine: Mine) -> Text {
  if crew.duty is :cut_off { explain_cut_off(crew, mine) } else { wording(crew).full }
}

fn explain_cut_off(crew: Crew, mine: Mine) -> Text {
  cause = if routes.is_walled_in(mine, crew.at) {
    "every way out has been filled in"
  } else {
    "water or a fall blocks every way out"
  }

  "{cut_off.full}: {cause}"
}

// `brief` is for the crew list, which has 20 columns for it. `full` follows the crew's name.
data Wording { brief: Text, full: Text }

fn say(take brief: Text, take full: Text) -> Wording { Wording { brief, full } }

// In full, this is followed by its cause. That takes a search, which the crew list can do without.
const cut_off = say("CUT OFF", "is cut off")

fn wording(crew: Crew) -> Wording {
  match crew.duty {
    :digging(face) => say("digging, {depth(face)}", "is digging at {depth(face)}")
    :walking(face) => say("walking to {depth(face)}", "is walking to a face at {depth(face)}")
    :waiting_for_carts => stopped("waiting for carts", "its tubs are full, and no cart has come")
    :idle(holdup) => held_up(holdup, is_posted: crew.order is :posted(_))
    :cut_off => cut_off
    :withdrawing(danger) => facing(danger, "fleeing", "is withdrawing from")
    :trapped(danger, _) => facing(danger, "TRAPPED,", "is TRAPPED, with no way out of")
    :resting(danger, _) => facing(danger, "resting,", "is resting, after fleeing")
    :coming_up => say("coming up", "is coming up, as you ordered")
    :standing_by => say("standing by", "is standing by on the surface")
  }
}

// A posted crew speaks only of its post.
fn held_up(holdup: Holdup, is_posted: Bool) -> Wording {
  match (holdup, is_posted) {
    (:nothing_marked, false) => stopped("nothing is marked", "nothing is marked for digging")
    (:nothing_marked, true) => stopped("no marks at its post", "nothing is marked at its post")
    (:out_of_reach, false) =>
      stopped("can't reach marks", "no tunnel leads from here to the marked rock")
    (:out_of_reach, true) =>
      stopped("no way to its marks", "no tunnel leads to the marked rock at its post")
    (:faces_taken, false) => stopped("no free face", "other crews have every face it can reach")
    (:faces_taken, true) =>
      stopped("no free face at post", "other crews have every face at its post in reach")
    (:unsafe(danger), _) => facing(danger, "won't go:", "won't go to the face:")
  }
}

fn stopped(brief: Str, reason: Str) -> Wording { say(brief, "has stopped: {reason}") }

fn facing(danger: Danger, brief: Str, full: Str) -> Wording {
  say("{brief} {danger.brief()}", "{full} {danger.describe()}")
}

fn depth(cell: Cell) -> Text { "{depth_in_meters(cell)} m" }
