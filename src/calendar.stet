// Game time, which is counted in ticks of ten minutes from dawn on the first day.

pub const ticks_per_hour = 6
pub const ticks_per_day = 24 * ticks_per_hour

const dawn_hour = 6
const dusk_hour = 20

fn hours_at(tick: Size) -> Int { tick / ticks_per_hour + dawn_hour }

pub fn day_of(tick: Size) -> Int { hours_at(tick) / 24 + 1 }

pub fn is_midnight(tick: Size) -> Bool { tick % ticks_per_hour == 0 and hours_at(tick) % 24 == 0 }

pub fn is_daylight(tick: Size) -> Bool { dawn_hour <= hours_at(tick) % 24 < dusk_hour }

pub fn time_of(tick: Size) -> Text {
  "{(hours_at(tick) % 24).zero_pad(2)}:{tick % ticks_per_hour}0"
}

expect day_of(0) == 1 and time_of(0) == "06:00" and is_daylight(0)
expect day_of(107) == 1 and time_of(107) == "23:50" and not is_daylight(107)
expect day_of(108) == 2 and time_of(108) == "00:00" and is_midnight(108) and not is_midnight(109)
