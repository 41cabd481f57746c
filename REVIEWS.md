# Reviews

## 2027-01-06, of b57647d
Two bugs, both seen in the built program. The keys below are typed at 80x24, in a new campaign with
`--seed 1`, after Enter has closed the guide.

### 1. When six or more crews are cut off at once, some of their alarms are never shown
**Input.** Hire seven crews with `ccccccc`. Mark a face for each with
`← ↓↓ t ↓↓↓ →→→ ↑↑ ← ↑ t`, and go to the shaft at 20 m with `← ↑`. Run the clock to about 08:00, so
that all nine are digging, and pause it. Press `F`, and Space.

**Right answer.** I'm told of each of the nine, since rule 8 in NOTES.md is "I'm always told when a
crew loses its last way out". It matters, since a crew that stays shut in can be lost.

**What it did.** The clock stops, and the screen says only "Bevan's crew is cut off: every way out has
been filled in." No news is shown beside the map, and the crew list has all nine as "digging". The
report gives the alarms of crews 5 to 9. Nothing on the screen, in the report or after Tab says that
Pascoe, Okafor, Rojas or Lahti is cut off: Tab gives "Pascoe's crew is digging at 40 m." With six
crews (`cccc`), Pascoe's alarm is the one that's missing.

### 2. `F` says to pump out a sump that pumps can't empty
**Input.** Fit a pump at 60 m with `↓↓↓ p`. Mark the first four cells of ore with `↓ →→→ t →→→ t`, and
go to the foot of the shaft with `←←←←←← ↓`. Run the clock to day 10, pause it and press `F`.

**Right answer.** "Filled in the tunnel at 100 m for $2,000." README.md says that such a cell can be
filled once it's pumped out. This one has been in the reach of a pump at full power from the start,
which lifts 600 L a tick while 4 L come in, and the line under the map says "water 0%".

**What it did.** "The water here has nowhere to go. Pump it out first." The cell held 1 L after every
tick of days 9 to 12. It was still refused after a day with a second pump at 80 m, and after a day
with a third in the sump itself, which was sold just before the `F`. It could be filled only after the
level that feeds it had been filled too, for another $2,000.

Two more inputs, set up in a test:
- The shaft is dug to 360 m, with three pumps just above its foot and one cell of wet sandstone dug
  to the right at 340 m. The foot is never dry in ten days. With that cell on the left, it always is.
- The shaft is dug to 320 m, with a pump at 300 m, and its foot becomes a roof fall, which is then
  unmarked. Two days on, `F` says "Pump it out first." But the pump above draws none of the fall's
  6,300 L, `p` on the fall is refused, and the line under the map doesn't mention water.

### For the owner to decide
- **One `F` can cost a crew.** This is the second open question in NOTES.md. With one crew digging the
  first vein, I filled the shaft at 20 m and at once marked it again with `t`. The crew kept to its
  nearer ore, was trapped by bad air 17 hours later, and was lost, for $40,000. Marked with `u`, it dug
  itself out. The alarms came, but none says that the mark has to be urgent, and `F` is only a Shift
  away from the fan's key. Should `F` be refused there, or should a shut-in crew dig its way out first?
- **A pump that's walled in still lifts its water to the surface.** With the shaft dug to 400 m, a pump
  at 360 m and the cell at 320 m filled, it pumped out 3,600 L in a day. Does "nothing passes through
  a filled cell" cover a pump's pipe?

### Also tried, with no bug found
- 16 random games of 9,000 ticks in mines down to 900 m, with fills, posts, fittings and mishaps. None
  panicked, left water, a crew, a cart or a tub in rock, changed on a refusal or reloaded differently.
- Saves: four signals, a closed terminal, a kill after the autosave, a second window, a file that's cut
  short, one that's replaced or made a link during play, and a folder that's removed.
- Odd campaign names and seeds, terminals from 10x3 to 500x200, and the report with nine posted crews.

## 2027-01-06, a second review, of 9c53cfc
This one looked at the choice of jobs, the money, the endings and the clock. Three bugs, all seen in the
built program, and the last two are small. Keys are typed as above, and `←×9` is nine presses.

### 1. A crew walks to and fro for most of a day, and digs nothing, while a safe face is free
**Input.** Mark an urgent level at 40 m with `↓↓ u ←×9 u`, a plain one at 100 m with `↓↓↓ t →×9 t`, an
urgent shaft to 300 m with `u ↓×10 u`, and the first vein with `↑×11 →→→ v`. Run the clock to day 4 at
22:00, and watch Okafor's crew.

**Right answer.** It digs one of the faces. By NOTES.md it takes the urgent one if the air there allows,
and otherwise the nearest. The ore at 80 m has no crew and at least 73% air the whole time.

**What it did.** From 22:10 until 16:00 the next day it went up and down the shaft on full pay, and
changed 28 times between "walking to 260 m" and "walking to 80 m". It dug nothing in those 18 hours.
There was no news, and it never gave a reason. In 3,200 generated openings of 20 days with no fan, ten
had a crew walk for 12 hours or more on end, and the longest walk was over 30 hours.

### 2. Repaying the loan in the lease's last ten minutes can lose the campaign
**Input.** A save that I set up: day 180 at 23:50, paused, with 200.4 t sold, $150,500 in cash and the
$150,000 loan. Press `l` 15 times, which shows "Cash $500  Loan $0", and then Space.

**Right answer.** "The mine is yours, free and clear." README.md says "Sell 200 tonnes of copper and
repay the bank within 180 days", and both were done on day 180, with no overdraft. The same keys at
23:40 do win, with $500.

**What it did.** "The lease has run out. By day 180 you had sold 200.4 t of copper. You leave off with
-$401, and owe $0."

### 3. A crew can get half pay on the day that it's hired
**Input.** Pause on day 2 at exactly 00:00, and press `c` and `Z`. Run to day 3, and press `r`.

**Right answer.** Wages of $900, since NOTES.md says that nobody gets half pay "on the day that it's
hired". Its next sentence, on a crew that's called up at exactly 00:00, says the opposite for this crew,
so it may be the note that's wrong.

**What it did.** "wages $675", which is half pay for all three.

### For the owner to decide
- **Waiting crews can keep themselves from a face with their own breath.** Mark the first vein with
  `↓↓↓↓ →→→ v`, and do nothing else. From day 11 both crews wait underground, saying "won't go: air 57%",
  and by day 31 they had sold nothing more than the tubs already filled. After `Z`, six hours and `W`,
  they went back to work in the same mine and sold 0.6 t in two days. Should a crew that won't go for bad
  air wait somewhere else?
- **A crew that's paid off gets no wage for that day.** Both crews dug on day 1 until 23:50, when I erased
  their marks and pressed `C` twice. The report said "wages $0". Should paying off settle the day's wage?

### Also tried, with no bug found
- 40 random games, played to their endings, with hiring, loans, purchases, sales of fittings and calling
  up. On each of 2,760 days, "Yesterday" matched the change in cash less debt.
- 5,000 seeds, which all have at least 350 t of copper.
- Foreclosure and its two alarms, an order after the ending, reopening an ended campaign, and `n`.
- The autosave and the clock under an open page, held keys, a paste, unused keys, Ctrl-C on a page, and
  Ctrl-Z and `fg`.
- An empty, relative or accented `XDG_DATA_HOME`, a save folder or its parent that's a link, and a folder
  in place of the save.
- Two saves in older layouts, each given an order, played on, saved and loaded again.
- A mine with 20 full levels, all other rock marked, nine crews, 15 fans and 102 carts. It kept up the top
  speed, and answered a key within 0.1 s.
