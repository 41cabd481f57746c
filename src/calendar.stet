// Game time, which is counted in ticks of ten minutes from the first morning.

pub const ticks_per_hour = 6
pub const ticks_per_day = 24 * ticks_per_hour

// Each day starts at dawn.
const dawn_hour = 6

pub fn day_of(tick: Size) -> Int { tick / ticks_per_day + 1 }

pub fn time_of(tick: Size) -> Text {
  hour = (tick / ticks_per_hour + dawn_hour) % 24
  "{hour.zero_pad(2)}:{tick % ticks_per_hour}0"
}

expect day_of(0) == 1 and time_of(0) == "06:00"
expect day_of(143) == 1 and time_of(143) == "05:50" and day_of(144) == 2
