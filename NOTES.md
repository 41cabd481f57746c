# Notes

## Rules that must always hold
1. Air moves only through tunnels that I've dug. What enters a junction leaves it, and the easier
   route gets more.
2. Water never runs uphill, and every litre that came in is either still in the mine or is counted
   as pumped out.
3. Every kilogram of copper is in the rock, in a tub, on a cart or sold.
4. No crew works where the air, the heat or the water is dangerous. A crew that has stopped can tell
   me why, and what a crew says is always true.
5. A crew that withdraws gets out if there's a passable route, and never walks through rock, a roof
   fall or a flood.
6. My machines never use more power than I have, and in a shortage I choose whether the pumps or the
   hoists go short.
7. A loaded game carries on exactly as it would have, alarms and orders included, and a save that
   can't be read is never overwritten. Old saves open, even with a crew walled in, and those from
   before there were orders have every crew free.
8. I'm always told when a crew loses its last way out, when it's first in danger there, a day before
   it's lost and when it's lost, and I'm not told the same thing again and again. While the
   campaign goes on, I'm shown every alarm.
9. A crew that has a way out never digs outside its post, or at all when it's called up, and no face
   ever has three crews. But no order keeps a crew in danger or stops it from digging itself out.
10. No `F` ever shuts a crew in, and a refused one says why, changes nothing and costs nothing. Until a
    filled cell is dug again, no air, water, crew or cart passes through it, and nothing leaks in at
    it. But a pump that's walled in still lifts its water to the surface.

## Other rules
These are the ones that neither SPEC.md nor README.md gives. The guide and the list of keys in the
game give the limits, reaches and prices.

### The clock and the screen
- The clock stops by itself for a mishap, an alarm about a crew, an overdraft and the nearing end of
  the lease. It also waits while a page is open.
- The page "Alarms" opens for two or more of any kind, and gives them in the order that they were
  raised. They all fit at 80x24, and the arrows scroll them on a smaller screen. Enter or Esc closes
  it, and the clock stays paused. An ending's page takes its place.
- Tab goes through the crews in the order of their numbers. Its choice lasts until Tab, Esc with no
  pen down, or the crew is paid off or lost. After Esc, Tab goes on from the number that it had
  reached, and after those last two it starts again from the first crew.
- In every view, a roof fall shows `%!` if it's urgent, `%+` if it's marked and `%%` if it isn't, and
  the line under the map says so. From 1%, it also gives the fall's water.

### Work
- Crews take urgent marks first and then the nearest, a face each. They choose afresh at each tick, so
  one that's walking may turn to a more urgent or nearer face, or lose its own to a nearer crew.
- A roof fall marks itself as urgent. The pens and `x` change its mark, and nobody clears one with none.
- A cell of ore yields four tubs, and a crew stops when three are waiting beside it.
- A crew joins another by the same urgency, nearness and limits as it would take a face of its own.
  Their joint pace is rounded down, and the tubs go to the lower-numbered crew's cell. Both use air,
  and each stops for its own conditions.
- Crews slow down below 80% air, above 28°C and from 15% water. They won't set out for a face below
  60% air, above 34°C or from 30% water, and wait where they are instead, using the air there. A fan is
  the cure. Once a crew is walking to a face, only the limits for withdrawing keep it from that one.
- What's around a crew alone decides whether it works or withdraws. To choose a job it may also read
  the mine's gauges, so that it doesn't walk back into air that it has just fled.
- What a crew says is what it would do about the mine as it is now, so it changes with each thing that
  I do. But one that's withdrawing or resting gives the reading that it fled.

### Danger and emergencies
- A crew that withdraws takes the shortest way to the surface, even through bad air, and rests for
  three hours.
- A crew's emergency begins each time that it loses its last way out, however briefly the way was open
  and even if it works on, and ends when it has one again. It raises the alarms of rule 8 and adds no
  other news. If the danger comes at once, the first two are one alarm, which says TRAPPED. The third
  comes whenever the crew has just one day left.
- A crew that's trapped in danger makes for the nearest safe cell. After three days it's lost, which
  costs $40,000, but the count starts again if it reaches one. Crews behind a fall may use up their air
  before they clear it.
- If a crew digs, walks or waits for carts with no way out, Tab and the report add "It has no way out."
  If that doesn't fit under the map, it takes a second line in place of the last row of keys. A crew
  that's cut off says that every way out has been filled in if no tunnel at all joins it to the surface,
  and otherwise blames water or a fall.

### Orders and pay
- A new order replaces a crew's last, a refused one changes nothing, and a new hire is free.
- A post needs a mark in it, and its crew may stand outside it to dig. If a tick begins with nothing
  marked there, the crew is free from that tick, with news that's no alarm, even if it has no way out.
  Until then it's still posted, and says that nothing is marked there.
- A crew that's called up takes the way that a withdrawing crew would, and stands by without resting.
  It takes no face, even a roof fall.
- A crew with no way out counts as free in who may share its face, too.
- Half pay takes being called up and on the surface at every tick of the day, even if it's resting. So
  nobody gets it on day 1. A crew that's called up on the surface at exactly 00:00 gets it for the day
  that's beginning, even if it has only just been hired.
- Only a crew that's idle, resting or standing by can be paid off: the chosen one, or with none chosen
  the last such crew. It leaves the map at once, and gets no wage for that day. The bunkhouse holds nine.

### Water, carts and machines
- Water has no pressure. It falls and levels out, but never rises by itself, even up the far side of
  a U-shaped tunnel. So a spring floods nothing above its own depth.
- A cell that's 75% full can't be entered, and one that's 95% full stops air. A full cell takes in no
  more water from the rock. Doors and rubble let water through.
- Carts fetch the oldest tub that they can reach. Without a powered hoist, they're winched at an
  eighth of the speed. A shut door or water of 25% slows them.
- A machine that's on draws its power even when it has nothing to do. One that's short runs slower.
- A fan that moves under 1 m³/s says "fans opposed" if it would move more with the others off, and
  otherwise "no way round", which includes a way that a door shuts.
- A fitting goes in at once, even under water, and needs no crew. Only a hoist can stand on the
  surface.

### Filling
- `F` needs no crew, and its price counts with the day's other costs. It pushes the cell's water into
  the nearest room that it can run to, never up, and moves nothing else aside.
- `F` gives the first of these reasons that applies: no tunnel, a fitting, a crew, a cart, a tub (even
  under a roof fall), water with nowhere to go, a crew that it would shut in, too little cash. For
  water it asks for a pump, or at a roof fall says that no hose reaches. A crew is shut in if it loses
  its last way out, or if it's already behind a fall or a flood, its last tunnel to the surface, even a
  fallen or flooded one. That's judged on the mine as `F` would leave it, before any more water runs,
  and the lowest-numbered crew is named. A crew that an old save left walled in stops no `F`.
- A filled cell is rock of the kind that it was, with that rock's effort and, once it's dug again, its
  seepage. If its ore was worked out, it's drawn like slate, is called "Worked-out rock" and gives no
  tub. A rope or a hose stops above it. The two days of a spring or gas in it run on, so that comes back
  if the cell is dug in that time.

### Money and mishaps
- Wages, power and 0.3% interest are paid at midnight. The bank lends up to $250,000.
- On any day, a win is judged before midnight's bills, and after that tick's sales.
- After 12 quiet days, something goes wrong about every six: a spring, gas, a roof fall or a power
  cut. A power cut is announced a day ahead. A roof never falls on a crew, a cart or a fitting.

### Saves
- A loaded campaign opens paused. The cursor, the chosen crew, the view and the speed aren't saved.
- A save from before emergencies were recorded may repeat each of a crew's first two alarms once.
- `--seed` with another seed than a saved campaign's is refused. Only `n` on the ending page replaces
  a campaign.
- If a save fails during play, the game says so and goes on. That warning may take an alarm's place
  under the map, but the news still has the alarm. If a save fails on the way out, the program exits
  with 1.
