# Reviews

## 2027-01-09, at d674212

Each input starts from a first visit at 1440 by 900, paused at 23:45. A cell is (column, row). Each
bug was seen in the built page, in Chromium with a software GPU. Drawing was off while anything was timed.

### Bugs, worst first

**1. A try that changes nothing can throw away another tab's night.**
- Input: Remove the oven at (44, 6), run to 02:00, by when it has gone, and pause. Open a second tab,
  run that to 23:00, pause, and rush sourdough. In the first tab, try an oven at (55, 6), which says
  "There's no room for a new oven there."
- Right answer: the second tab stays at 23:00, with 4,554 pieces ordered and its rush order. README.md
  has only a change to the floor or a Start over restart another tab, and there's been neither.
- What it did: the second tab went back to 21:00, with 876 pieces ordered, and lost its dough, its
  deliveries and its rush order. It said "The floor was changed in another tab, so the night has begun
  again." Drawing from (54, 2) to (58, 2), where that belt already runs, restarts it too, and so does
  tapping bare floor at (1, 1) with Remove. If the oven that's removed is the cold one, which goes at
  once, the second tab is rightly left alone.

**2. The forecast takes about two minutes when no spiral leads to a dock.**
- Input: draw belts from row 1 to row 51 in columns 37, 49, 71 and 75, from row 51 to row 1 in columns
  38, 60 and 72, and from column 34 to column 75 in rows 1, 11, 21, 31, 41 and 51. That's a good floor,
  and the forecast says in 2 seconds that it fills every order. Then, as if to move them, Remove the
  five eastern spirals, at (91, 5), (91, 15) and so on to (91, 45). Remove the belts at (90, 10),
  (90, 20), (90, 30) and (90, 40) too.
- Right answer: "On course to miss 7,440" within seconds, since nothing more can be booked. README.md
  allows "ten or more" seconds on a poor floor, but this is over a quarter of a seven-minute night.
- What it did: it said "Working it out" for 98 and 110 seconds in two runs, and for 119 after a reload.
  At 10×, frames took up to 0.7 seconds, and the forecast came at 05:59. With just the nine removals,
  and none of the new belts, it took 37 seconds.

**3. A refused rush order blames other dough when there is none.**
- Input: drag Remove from (10, 0) to (10, 52), which cuts off every mixer. Reload, and rush milk buns.
- Right answer: a refusal that's true, such as that the belts don't join up. The ledger has 0 booked,
  0 dough and 0 baking, so there's nothing to spoil. The owner has already asked that a refusal not
  blame other dough when a kind of station has none open.
- What it did: it said "There's no way to bake that soon without spoiling other dough.", which suggests
  that waiting will help. It says the same on the floor of bug 2.

### For the owner to decide
- **Undo doesn't always take a thing away at once.** The ticket sends back every batch that was booked
  on what goes, but README.md lets mixed dough and rush orders keep their bookings. Add an oven at
  (66, 6), run to 00:45 and undo. The oven is only taped off, and stands until about 01:30. That seems
  right by SPEC.md, but the help doesn't mention it.
- **On a phone on its side, notices cover controls.** At 568 by 320, a rush order's notice lies over the
  speed buttons and Help. The signs above the floor overlap there too, as was already known.

### Tried, and found nothing
- 60 runs of 200 random belts, stations, removals, undos, rush orders and waits, each crowded into one
  corner of the floor. No tray lost its belt, each undo brought back the earlier floor, and the saved
  floor had just the open belts.
- The proved sums in the built page, through four nights of random play with 44 undos. The ledger added
  up, the report agreed with it, and dawn missed just what was forecast, recipe by recipe.
- An oven at each of the 56 places where it joins itself up, and each got work. A tap of Remove on bare
  floor, every five minutes of a night on four floors, never changed the forecast.
- Undo by Ctrl+Z and ⌘Z, with Caps Lock, on Russian and Greek keys, by Enter and Space on its button,
  and with the help open. Two-finger taps with a tool in hand. Building with the browser's storage full.
- Both bars at about 80 widths from 320 to 1780 pixels and four heights, with a touch screen and without.

Nothing was tried on a real GPU, phone or Mac.

## 2027-01-09, a second look, at e09a35d

The code is as it was for the review above, so its three bugs still stand. Inputs start as they do there,
unless a size is given. Each bug was seen in the built page, in Chromium, with its touch emulation for a finger.

### Bugs, worst first

**4. On a phone, a tap with Look can show the wrong card, or none.**
- Input: at 390 by 800 with a touch screen, tap the oven at (55, 15) with a finger. That's 208 pixels
  from the window's left and 297 from its top. Close the card, and tap the tray at (45, 8), which is at
  pixel (123, 237). Close that, drag the floor from pixel (150, 450) to (294, 423), and tap the tray of
  sourdough that's now at pixel (352, 189).
- Right answer: "Oven at 240°C", a ticket for milk buns, and a ticket for sourdough. README.md says to
  tap a tray for its ticket and a station for its bookings, and a mouse gets just those at the same pixels.
- What it did: the oven gave a ticket for baguettes that were still in a mixer, the first tray gave a
  mixer's card, and the second gave no card, three times running. Of the 40 cells of that oven, 22 gave
  the wrong card, as did 14 of the oven at (44, 16) and 7 of the one at (66, 16). It also happens at
  390 by 664 and 320 by 640, on fewer cells.

**5. After a crash, the page blames another tab when there is none.**
- Input: with one tab open, add an oven at (66, 6). Two seconds later, kill the browser's processes.
  Start it again, and open the page.
- Right answer: the floor with 13 ovens at 21:00, as after a reload, with no notice or a true one.
- What it did: it brought the floor back, but said "The floor was changed in another tab, so the night
  has begun again." Nothing was lost.

### For the owner to decide
- **A tap on what looks like bare floor can remove a spiral.** A spiral is drawn round, but takes up a
  square. With Remove, tap (77, 14), where only floor is drawn, and the report has 8 spirals. At 21:00 it
  goes at once, and Undo can't bring it back. The belt along row 15 is one cell away.
- **A finger can't draw a very short belt without zooming in.** At 1024 by 768, drag from (35, 20) to
  (36, 20), as in the ticket's third case. A mouse joins the belts, but a finger lays nothing, and nothing
  says so. One cell fails at 390 by 800 too, and two at 844 by 390.
- **A station whose belt is too long looks joined up, and never works.** Add a mixer at (66, 6), and draw
  from (69, 6) to (69, 0), on to (11, 0), and on to (11, 6). Its "Needs a belt out" goes, but the ride is
  longer than any recipe allows. At 01:30 its card has 0 batches booked, and nothing says why.
- **At 568 by 320, the open report covers the zoom buttons,** along with all of the floor.

### Tried, and found nothing
- 150 floors built at random on a cleared floor, on nights up to 400 with up to 290% of the usual orders,
  by a program that called the bakery's code. Each ran through a night, a day and a dusk, with rush
  orders and removals. Nothing panicked, no tray met another or left its belt, no station went over its
  slots, and no oven was at the wrong heat. Every floor that took a rush order baked standing orders too.
- Every place for every kind of station, by that program, on the first floor and with each station gone
  in turn. Whatever joined itself up was near enough to be used.
- How long a rush order holds up the page, on ten floors that were cut or lacked a kind of station. The
  longest was 0.6 seconds.
- Six nights running at 10×, with 15 ovens and 13 extra belts. Each dawn missed what was forecast, and
  the page's heap stayed at 5 or 6 MB.
- Killing the browser just after building, a dawn and a Start over, none of which was lost. Coming back
  by Back after another tab had changed the floor. A dawn and a Start over with storage full or blocked.
- The digit and zoom keys of French, Czech and Swiss keyboards, rush keys while a dialog is open, a belt
  let go outside the canvas, and windows from 200 by 200 to 5120 by 1440.

Nothing was tried on a real GPU, phone or Mac, or in any browser but Chromium.
