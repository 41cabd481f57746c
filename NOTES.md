# Notes

## Open questions
None.

## Rules that must always hold
1. Air moves only through tunnels that I've dug. What enters a junction leaves it, and the easier
   route gets more.
2. Water never runs uphill, and every litre that came in is either still in the mine or is counted
   as pumped out.
3. Every kilogram of copper is in the rock, in a tub, on a cart or sold.
4. No crew works where the air, the heat or the water is dangerous, and a crew that has stopped can
   tell me why.
5. A crew that withdraws gets out if there's a passable route, and never walks through rock, a roof
   fall or a flood.
6. My machines never use more power than I have, and in a shortage I choose whether the pumps or the
   hoists go short.
7. A loaded game carries on exactly as it would have, alarms and orders included, and a save that
   can't be read is never overwritten.
8. I'm always told when a crew loses its last way out, when it's first in danger there, a day before
   it's lost and when it's lost, and I'm not told the same thing again and again. While the
   campaign goes on, I'm shown every alarm.
9. A crew that has a way out never digs outside its post, or at all when it's called up, and no face
   ever has three crews.
10. No order keeps a crew in danger or stops it from digging itself out, and what a crew says is
    always true.
11. Old saves open, even with a crew walled in, and those from before there were orders have every crew
    free. A campaign without orders plays as it did before there were any, apart from the rules below
    on a win at midnight and on the face that a crew is already walking to.
12. Until it's dug again, no air, water, crew or cart passes through a filled cell, and nothing leaks in
    at it. But a pump that's walled in still lifts its water to the surface.
13. No `F` ever shuts a crew in. A refused one says why, changes nothing and costs nothing.
14. A campaign in which I never press `F` plays as it did before tunnels could be filled, apart from
    the same two rules.

## Other rules
The guide and the list of keys in the game give the limits, reaches and prices.
- The clock stops by itself for a mishap, an alarm about a crew, an overdraft and the
  nearing end of the lease. It also waits while a page is open.
- A tick that raises two or more alarms, of any kind, opens the page "Alarms", which gives them in the
  order that they were raised. They all fit at 80x24, and the arrows scroll them on a smaller screen.
  Enter or Esc closes it, and the clock stays paused. An ending's page takes its place.
- A crew that digs, walks or waits for carts with no way out shows "CUT OFF" in the crew list, and Tab
  and the report add "It has no way out." If that doesn't fit under the map, it takes a second line in
  place of the last row of keys.
- A crew's emergency begins when it loses its last way out, even if it has a face and works on, and
  ends when it has one again. It raises an alarm when it begins, the first time that the crew is in
  danger, whenever the crew has just one day left, and when the crew is lost. If the danger comes at
  once, the first two are one alarm, which says TRAPPED. It adds no other news.
- Each new loss of a way out is a new emergency, however briefly the way was open.
- A save from before emergencies were recorded may repeat each of a crew's first two alarms once.
- Crews take urgent marks first and then the nearest, a face each. A roof fall marks itself as
  urgent. A cell of ore yields four tubs, and a crew stops when three are waiting beside it.
- Crews that are left without a face then join one that has just one crew, if either of the two is
  posted, by the same urgency, nearness and limits. While both dig, the face gets the faster pace plus
  half the slower, rounded down, and its tubs go to the lower-numbered crew's cell. Both use air, and
  each stops for its own conditions.
- A crew is free, posted or called up. A new order replaces its last, a refused one changes nothing,
  and a new hire is free.
- A post is every cell within five columns and five rows of its center, and needs a mark in it. Its
  crew takes only faces there, though it may stand outside, and its reasons speak only of those.
- If a tick begins with nothing marked at a post, its crew is free from that tick, with news that's no
  alarm, even if it has no way out. Until then it's still posted, and says that nothing is marked there.
- A crew that's called up walks to the surface as a withdrawing crew would, and stands by without
  resting. It takes no face, even a roof fall.
- A crew that's called up and on the surface at every tick from one midnight to the next gets half
  pay for that day, even if it's resting. So nobody does on day 1. One that's called up on the surface
  at exactly 00:00 gets it for the day that's beginning, even if it has only just been hired.
- A crew in danger withdraws and rests whatever its order, and keeps it. One with no way out acts as a
  free crew, also in who may share its face, and its order stands again once it has a way out.
- In every view, a roof fall shows `%!` if it's urgent, `%+` if it's marked and `%%` if it isn't, and
  the line under the map says so. From 1%, it also gives the fall's water. The pens and `x` change its
  mark, and nobody clears one with none.
- Crews slow down below 80% air, above 28°C and from 15% water. They won't set out for a face below
  60% air, above 34°C or from 30% water.
- Those limits for setting out don't apply to the face that a crew is already walking to. Only those for
  withdrawing do. It still chooses afresh at each tick, so it may turn to a more urgent or nearer face,
  or lose its own to a nearer crew.
- A crew that won't go to a face waits where it is, and uses air there. A fan is the cure.
- What's around a crew alone decides whether it works or withdraws. To choose a job it may also read
  the mine's gauges, so that it doesn't walk back into air that it has just fled.
- Water has no pressure. It falls and levels out, but never rises by itself, even up the far side of
  a U-shaped tunnel. So a spring floods nothing above its own depth.
- A cell that's 75% full can't be entered, and one that's 95% full stops air. A full cell takes in no
  more water from the rock. Doors and rubble let water through.
- A crew that withdraws takes the shortest way to the surface, even through bad air, and rests for
  three hours. With no way out it makes for the nearest safe cell. After three days trapped in danger
  it's lost, which costs $40,000. The count starts again if it reaches a safe cell.
- What a crew says is what it would do about the mine as it is now, so it changes with each order,
  even while the clock is paused. One that's withdrawing or resting gives the reading that it fled.
- Tab goes through the crews in the order of their numbers, and chooses the one that it goes to. That
  lasts until Tab, Esc with no pen down, or the crew is paid off or lost. After those last two, Tab
  starts again from the first crew.
- Only a crew that's idle, resting or standing by can be paid off: the chosen one, or with none chosen
  the last such crew. It leaves the map at once, and gets no wage for that day. The bunkhouse holds nine.
- Carts fetch the oldest tub that they can reach. Without a powered hoist, they're winched at an
  eighth of the speed. A shut door or water of 25% slows them.
- A machine that's on draws its power even when it has nothing to do. One that's short runs slower.
- A fan that moves under 1 m³/s says "fans opposed" if it would move more with the others off, and
  otherwise "no way round", which includes a way that a door shuts.
- A fitting goes in at once, even under water, and needs no crew. Only a hoist can stand on the
  surface.
- `F` fills a tunnel or a roof fall at once, with no crew, and its price counts with the day's other
  costs. The cell is then solid, unmarked rock of the kind that it was, with that rock's effort and,
  once it's dug again, its seepage. A rope or a hose stops above it.
- A filled cell whose ore was worked out is drawn like slate, is called "Worked-out rock" and gives no
  tub.
- `F` is refused at a crew, a cart or a tub, and never moves one aside.
- `F` gives the first of these reasons that applies: no tunnel, a fitting, a crew, a cart, a tub (even
  under a roof fall), water with nowhere to go, a crew that it would shut in, too little cash.
- `F` would shut a crew in if it, or the water that it pushes aside, would take the crew's last way out.
  For a crew that's already behind a fall or a flood, that's its last tunnel to the surface, even a
  fallen or flooded one. It's judged on the mine as `F` would leave it, before any more water runs, and
  the lowest-numbered crew is named. A crew that an old save left walled in stops no `F`.
- Filling a cell pushes its water into the nearest room that it can run to, down or sideways but never
  up. Less than 1,000 L that's left over is bailed out at no extra cost, and counts as pumped out. With
  1,000 L or more left, `F` is refused. It asks for a pump, or at a roof fall says that no hose reaches.
- A spring or gas in a filled cell lets nothing in, but its two days run on, so it comes back if the
  cell is dug in that time.
- A crew that's cut off says that every way out has been filled in if no tunnel at all joins it to the
  surface. Otherwise it blames water or a fall.
- Wages, power and 0.3% interest are paid at midnight. The bank lends up to $250,000. An overdraft
  has to be cleared too before the campaign is won.
- On any day, a win is judged before midnight's bills, and after that tick's sales. A winner isn't
  charged them.
- After 12 quiet days, something goes wrong about every six: a spring, gas, a roof fall or a power
  cut. A power cut is announced a day ahead. A roof never falls on a crew, a cart or a fitting.
- A loaded campaign opens paused. The cursor, the chosen crew, the view and the speed aren't saved.
- `--seed` with another seed than a saved campaign's is refused. Only `n` on the ending page replaces
  a campaign.
- If a save fails during play, the game says so and goes on. If it fails on the way out, the program
  exits with 1.
