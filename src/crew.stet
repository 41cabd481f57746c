// A crew: where it stands, what it's doing and what it was told. Its duty holds the reason that it
// isn't digging, and duties.stet chooses that.
import ./calendar { ticks_per_day }
import ./grid { Cell }
import ./hazards { Danger }
import ./jobs { Holdup }
import ./routes { has_way_out }
import ./walks { Walks }

// A crew that's trapped in danger for this long is lost.
pub const endurance_ticks = 3 * ticks_per_day

pub type Duty =
  | digging(face: Cell)
  | walking(face: Cell)
  | waiting_for_carts
  | idle(Holdup)
  | cut_off  // safe for now, but with no work and no way out
  | withdrawing(Danger)
  | trapped(Danger, ticks: Size)
  | resting(Danger, ticks_left: Size)
  | coming_up
  | standing_by

// What the player last told a crew to do.
pub type StandingOrder = free | posted(Cell) | called_up

// The worst that a crew has met since it lost its last way out.
pub type Emergency = shut_in | endangered

pub data Crew {
  name: Text,
  at: Cell,
  duty: Duty = :idle(:nothing_marked),
  emergency: Emergency? = none,  // none while it has a way out
  order: StandingOrder = :free,
  standby_ticks: Size = 0,  // the whole ticks in a row that it has spent called up on the surface
}

// An emergency only gets worse, until there's a way out again.
pub fn Crew.update_emergency(edit self, exits: Walks) {
  @emergency = if has_way_out(exits, @at) {
    none
  } else if @duty is :trapped(_, _) {
    :endangered
  } else {
    @emergency else :shut_in
  }
}

pub fn Crew.post(self) -> Cell? {
  if @order is :posted(post) { post } else { none }
}

pub fn Crew.is_lost(self) -> Bool { @duty is :trapped(_, ticks) and ticks >= endurance_ticks }

pub fn Crew.has_one_day_left(self) -> Bool {
  @duty is :trapped(_, ticks) and ticks == endurance_ticks - ticks_per_day
}
