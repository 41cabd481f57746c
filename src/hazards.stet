// What a crew will put up with.
import ./grid { Cell, depth_in_meters, is_surface }
import ./mine { Mine }

pub type Hazard = water | bad_air | heat

// `reading` is in percent, or for heat in degrees.
pub data Danger { hazard: Hazard, at: Cell, reading: Int }

// The worst that's acceptable.
pub data Limits { water: Int, air: Int, degrees: Int }

// Past these a crew withdraws.
pub const safe = Limits { water: 39, air: 50, degrees: 35 }

// A crew wants a margin before it goes to a face, or it would turn back as soon as it arrived.
pub const inviting = Limits { water: 29, air: 60, degrees: 34 }

// Within these a crew works at full pace.
pub const comfortable = Limits { water: 14, air: 80, degrees: 28 }

// The danger names the right gauge and gives its reading, which is past the limit.
pub spec fn Danger.is_true(self, mine: Mine, limits: Limits) -> Bool {
  not is_surface(@at) and match @hazard {
    :water => @reading == mine.water.levels[@at] / 100 and @reading > limits.water
    :bad_air => @reading == mine.climate.percent_fresh(@at) and @reading < limits.air
    :heat => @reading == mine.climate.degrees(@at) and @reading > limits.degrees
  }
}

pub fn danger_at(mine: Mine, cell: Cell, limits: Limits = safe) -> Danger? {
  claim if result is some(danger) { danger.at == cell and danger.is_true(mine, limits) }

  if is_surface(cell) { return none }
  depth = mine.water.percent_full(cell)
  (air, degrees) = (mine.climate.percent_fresh(cell), mine.climate.degrees(cell))
  if depth > limits.water {
    Danger { hazard: :water, at: cell, reading: depth }
  } else if air < limits.air {
    Danger { hazard: :bad_air, at: cell, reading: air }
  } else if degrees > limits.degrees {
    Danger { hazard: :heat, at: cell, reading: degrees }
  } else {
    none
  }
}

// The work that a crew does in a tick, as a percentage of its best.
pub fn pace(mine: Mine, cell: Cell) -> Int {
  require danger_at(mine, cell) is none

  // A crew slows down just when it's uncomfortable, and never to a standstill.
  claim if not is_surface(cell) {
    0 < result <= 100
      and (result == 100)
        == (mine.water.levels[cell] < 1500
          and mine.climate.percent_fresh(cell) >= 80
          and mine.climate.degrees(cell) <= 28)
  }

  wading = max(mine.water.percent_full(cell) - comfortable.water, 0)
  panting = max(comfortable.air - mine.climate.percent_fresh(cell), 0)
  sweating = max(mine.climate.degrees(cell) - comfortable.degrees, 0) * 4
  100 - wading - panting - sweating
}

// The work that a face gets in a tick from the crew in `cell`, and any partner that digs with it.
pub fn joint_pace(mine: Mine, cell: Cell, partner: Cell?) -> Int {
  claim if partner is none { result == pace(mine, cell) }

  // A second crew adds half of the slower one's work, so it's never a hindrance.
  claim if partner is some(other) {
    (first, second) = (pace(mine, cell), pace(mine, other))
    result == if first >= second { first + second / 2 } else { second + first / 2 }
  }

  own = pace(mine, cell)
  shared = pace(mine, partner else return own)
  max(own, shared) + min(own, shared) / 2
}

pub fn Danger.brief(self) -> Text {
  match @hazard {
    :water => "water {@reading}%"
    :bad_air => "air {@reading}%"
    :heat => "heat {@reading}°C"
  }
}

pub fn Danger.describe(self) -> Text {
  place = "at {depth_in_meters(@at)} m"
  match @hazard {
    :water => "deep water ({@reading}% full) {place}"
    :bad_air => "bad air ({@reading}% fresh) {place}"
    :heat => "heat ({@reading}°C) {place}"
  }
}
