# Notes

## Open questions
- The spec says that water runs downhill, and nothing of pressure. Here water falls and levels out,
  but never rises by itself, even up the far side of a U-shaped tunnel.
- The spec has crews decide "from the conditions where they stand". That alone decides whether they
  work or withdraw. When they pick their next job they also read the mine's gauges, so that they
  don't walk back into air that they've just fled.

## Rules that must always hold
1. Air moves only through tunnels that I've dug. What enters a junction leaves it, and the easier
   route gets more.
2. Water never runs uphill, and every litre that came in is either still in the mine or was pumped
   out.
3. Every kilogram of copper is in the rock, in a tub, on a cart or sold.
4. No crew works where the air, the heat or the water is dangerous, and a crew that has stopped can
   tell me why.
5. A crew that withdraws gets out if there's a passable route, and never walks through rock, a roof
   fall or a flood.
6. My machines never use more power than I have, and in a shortage I choose whether the pumps or the
   hoists go short.
7. A loaded game carries on exactly as it would have, and a save that can't be read is never
   overwritten.
