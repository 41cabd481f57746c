// Sharing the power supply. The fans come first, and the player decides who goes short after that.
import ./grid { Cell, cell_count, row_of }
import ./workings { Kind, Workings }

pub table Priority | title: Str {
  pumps_first      | "pumps first"
  hoists_first     | "hoists first"
  shared           | "shared evenly"
}

// Kilowatts for each kind of machine.
pub data Load { fans: Size, pumps: Size, hoists: Size }

pub fn Load.total(self) -> Int { @fans + @pumps + @hoists }

// A pump lifts its water all the way to the surface, so a deeper one needs more power.
pub fn kilowatts(kind: Kind, cell: Cell) -> Int {
  match kind {
    :fan => 30
    :door => 0
    :pump => 10 + row_of(cell)
    :hoist => 40
  }
}

// What the machines that are switched on would like.
pub fn demand(workings: Workings) -> Load {
  claim result.fans == full_load(workings, :fan)
    and result.pumps == full_load(workings, :pump)
    and result.hoists == full_load(workings, :hoist)

  var load = Load { fans: 0, pumps: 0, hoists: 0 }
  for cell, tile in workings.tiles {
    fitting = tile.fitting else continue
    if not fitting.is_on { continue }
    match fitting.kind {
      :fan => load.fans += kilowatts(:fan, cell)
      :pump => load.pumps += kilowatts(:pump, cell)
      :hoist => load.hoists += kilowatts(:hoist, cell)
      :door => {}
    }
  }

  load
}

// The kilowatts that it takes to run every machine of this kind that's on, at full speed.
pub spec fn full_load(workings: Workings, kind: Kind) -> Int {
  range_list(0, cell_count)
    .sum(cell => if workings.is_running(cell, kind) { kilowatts(kind, cell) } else { 0 })
}

pub fn allocate(supply: Size, wanted: Load, priority: Priority) -> Load {
  // No power comes from nowhere, and none is held back while a machine wants it.
  claim result.fans + result.pumps + result.hoists
    == min(supply, wanted.fans + wanted.pumps + wanted.hoists)
  claim result.fans <= wanted.fans
    and result.pumps <= wanted.pumps
    and result.hoists <= wanted.hoists

  // Nothing takes power from the air that the crews breathe.
  claim if result.fans < wanted.fans { result.pumps == 0 and result.hoists == 0 }
  claim if priority is :pumps_first and result.pumps < wanted.pumps { result.hoists == 0 }
  claim if priority is :hoists_first and result.hoists < wanted.hoists { result.pumps == 0 }

  fans = min(supply, wanted.fans)
  spare = supply - fans
  if spare >= wanted.pumps + wanted.hoists { return Load { ..wanted, fans } }
  pumps = match priority {
    :pumps_first => min(spare, wanted.pumps)
    :hoists_first => spare - min(spare, wanted.hoists)
    :shared => spare * wanted.pumps / (wanted.pumps + wanted.hoists)
  }

  Load { fans, pumps, hoists: spare - pumps }
}

// How fast each kind of machine runs, in percent.
pub data Speeds { fans: Int, pumps: Int, hoists: Int }

// At these speeds the machines use no more than the supply, and the right ones go short.
pub spec fn Speeds.suit(self, supply: Int, wanted: Load, priority: Priority) -> Bool {
  (fans, pumps, hoists) = (@fans * wanted.fans, @pumps * wanted.pumps, @hoists * wanted.hoists)
  total = wanted.fans + wanted.pumps + wanted.hoists
  0 <= @fans <= 100
    and 0 <= @pumps <= 100
    and 0 <= @hoists <= 100
    // Less than 1% of what they want is lost to rounding down.
    and 100 * min(supply, total) - total <= fans + pumps + hoists <= 100 * supply
    and if total <= supply { @fans == 100 and @pumps == 100 and @hoists == 100 }
    and if @fans < 100 { pumps == 0 and hoists == 0 }
    and if priority is :pumps_first and @pumps < 100 { hoists == 0 }
    and if priority is :hoists_first and @hoists < 100 { pumps == 0 }
}

pub fn speeds(supply: Size, wanted: Load, priority: Priority) -> Speeds {
  claim result.suit(supply, wanted, priority)

  given = allocate(supply, wanted, priority)
  Speeds {
    fans: percent(given.fans, wanted.fans),
    pumps: percent(given.pumps, wanted.pumps),
    hoists: percent(given.hoists, wanted.hoists),
  }
}

fn percent(given: Size, wanted: Size) -> Int {
  if wanted == 0 { 100 } else { given * 100 / wanted }
}
