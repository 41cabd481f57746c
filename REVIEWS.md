# Reviews

## 2027-01-06, of b57647d
Two bugs, both seen in the built program. The keys below are typed at 80x24, in a new campaign with
`--seed 1`, after Enter has closed the guide.

### 1. When six or more crews are cut off at once, some of their alarms are never shown
**Input.** Hire seven crews with `ccccccc`. Mark a face for each with
`← ↓↓ t ↓↓↓ →→→ ↑↑ ← ↑ t`, and go to the shaft at 20 m with `← ↑`. Run the clock to about 08:00, so
that all nine are digging, and pause it. Press `F`, and Space.

**Right answer.** I'm told of each of the nine, since rule 8 in NOTES.md is "I'm always told when a
crew loses its last way out". It matters, since a crew that stays shut in can be lost.

**What it did.** The clock stops, and the screen says only "Bevan's crew is cut off: every way out has
been filled in." No news is shown beside the map, and the crew list has all nine as "digging". The
report gives the alarms of crews 5 to 9. Nothing on the screen, in the report or after Tab says that
Pascoe, Okafor, Rojas or Lahti is cut off: Tab gives "Pascoe's crew is digging at 40 m." With six
crews (`cccc`), Pascoe's alarm is the one that's missing.

### 2. `F` says to pump out a sump that pumps can't empty
**Input.** Fit a pump at 60 m with `↓↓↓ p`. Mark the first four cells of ore with `↓ →→→ t →→→ t`, and
go to the foot of the shaft with `←←←←←← ↓`. Run the clock to day 10, pause it and press `F`.

**Right answer.** "Filled in the tunnel at 100 m for $2,000." README.md says that such a cell can be
filled once it's pumped out. This one has been in the reach of a pump at full power from the start,
which lifts 600 L a tick while 4 L come in, and the line under the map says "water 0%".

**What it did.** "The water here has nowhere to go. Pump it out first." The cell held 1 L after every
tick of days 9 to 12. It was still refused after a day with a second pump at 80 m, and after a day
with a third in the sump itself, which was sold just before the `F`. It could be filled only after the
level that feeds it had been filled too, for another $2,000.

Two more inputs, set up in a test:
- The shaft is dug to 360 m, with three pumps just above its foot and one cell of wet sandstone dug
  to the right at 340 m. The foot is never dry in ten days. With that cell on the left, it always is.
- The shaft is dug to 320 m, with a pump at 300 m, and its foot becomes a roof fall, which is then
  unmarked. Two days on, `F` says "Pump it out first." But the pump above draws none of the fall's
  6,300 L, `p` on the fall is refused, and the line under the map doesn't mention water.

### For the owner to decide
- **One `F` can cost a crew.** This is the second open question in NOTES.md. With one crew digging the
  first vein, I filled the shaft at 20 m and at once marked it again with `t`. The crew kept to its
  nearer ore, was trapped by bad air 17 hours later, and was lost, for $40,000. Marked with `u`, it dug
  itself out. The alarms came, but none says that the mark has to be urgent, and `F` is only a Shift
  away from the fan's key. Should `F` be refused there, or should a shut-in crew dig its way out first?
- **A pump that's walled in still lifts its water to the surface.** With the shaft dug to 400 m, a pump
  at 360 m and the cell at 320 m filled, it pumped out 3,600 L in a day. Does "nothing passes through
  a filled cell" cover a pump's pipe?

### Also tried, with no bug found
- 16 random games of 9,000 ticks in mines down to 900 m, with fills, posts, fittings and mishaps. None
  panicked, left water, a crew, a cart or a tub in rock, changed on a refusal or reloaded differently.
- Saves: four signals, a closed terminal, a kill after the autosave, a second window, a file that's cut
  short, one that's replaced or made a link during play, and a folder that's removed.
- Odd campaign names and seeds, terminals from 10x3 to 500x200, and the report with nine posted crews.
