# Reviews

## 2027-01-09, at d674212

Each input starts from a first visit at 1440 by 900, paused at 23:45. A cell is (column, row). Each
bug was seen in the built page, in Chromium with a software GPU. Drawing was off while anything was timed.

### Bugs, worst first

**1. A try that changes nothing can throw away another tab's night.**
- Input: Remove the oven at (44, 6), run to 02:00, by when it has gone, and pause. Open a second tab,
  run that to 23:00, pause, and rush sourdough. In the first tab, try an oven at (55, 6), which says
  "There's no room for a new oven there."
- Right answer: the second tab stays at 23:00, with 4,554 pieces ordered and its rush order. README.md
  has only a change to the floor or a Start over restart another tab, and there's been neither.
- What it did: the second tab went back to 21:00, with 876 pieces ordered, and lost its dough, its
  deliveries and its rush order. It said "The floor was changed in another tab, so the night has begun
  again." Drawing from (54, 2) to (58, 2), where that belt already runs, restarts it too, and so does
  tapping bare floor at (1, 1) with Remove. If the oven that's removed is the cold one, which goes at
  once, the second tab is rightly left alone.

**2. The forecast takes about two minutes when no spiral leads to a dock.**
- Input: draw belts from row 1 to row 51 in columns 37, 49, 71 and 75, from row 51 to row 1 in columns
  38, 60 and 72, and from column 34 to column 75 in rows 1, 11, 21, 31, 41 and 51. That's a good floor,
  and the forecast says in 2 seconds that it fills every order. Then, as if to move them, Remove the
  five eastern spirals, at (91, 5), (91, 15) and so on to (91, 45). Remove the belts at (90, 10),
  (90, 20), (90, 30) and (90, 40) too.
- Right answer: "On course to miss 7,440" within seconds, since nothing more can be booked. README.md
  allows "ten or more" seconds on a poor floor, but this is over a quarter of a seven-minute night.
- What it did: it said "Working it out" for 98 and 110 seconds in two runs, and for 119 after a reload.
  At 10×, frames took up to 0.7 seconds, and the forecast came at 05:59. With just the nine removals,
  and none of the new belts, it took 37 seconds.

**3. A refused rush order blames other dough when there is none.**
- Input: drag Remove from (10, 0) to (10, 52), which cuts off every mixer. Reload, and rush milk buns.
- Right answer: a refusal that's true, such as that the belts don't join up. The ledger has 0 booked,
  0 dough and 0 baking, so there's nothing to spoil. The owner has already asked that a refusal not
  blame other dough when a kind of station has none open.
- What it did: it said "There's no way to bake that soon without spoiling other dough.", which suggests
  that waiting will help. It says the same on the floor of bug 2.

### For the owner to decide
- **Undo doesn't always take a thing away at once.** The ticket sends back every batch that was booked
  on what goes, but README.md lets mixed dough and rush orders keep their bookings. Add an oven at
  (66, 6), run to 00:45 and undo. The oven is only taped off, and stands until about 01:30. That seems
  right by SPEC.md, but the help doesn't mention it.
- **On a phone on its side, notices cover controls.** At 568 by 320, a rush order's notice lies over the
  speed buttons and Help. The signs above the floor overlap there too, as was already known.

### Tried, and found nothing
- 60 runs of 200 random belts, stations, removals, undos, rush orders and waits, each crowded into one
  corner of the floor. No tray lost its belt, each undo brought back the earlier floor, and the saved
  floor had just the open belts.
- The proved sums in the built page, through four nights of random play with 44 undos. The ledger added
  up, the report agreed with it, and dawn missed just what was forecast, recipe by recipe.
- An oven at each of the 56 places where it joins itself up, and each got work. A tap of Remove on bare
  floor, every five minutes of a night on four floors, never changed the forecast.
- Undo by Ctrl+Z and ⌘Z, with Caps Lock, on Russian and Greek keys, by Enter and Space on its button,
  and with the help open. Two-finger taps with a tool in hand. Building with the browser's storage full.
- Both bars at about 80 widths from 320 to 1780 pixels and four heights, with a touch screen and without.

Nothing was tried on a real GPU, phone or Mac.
