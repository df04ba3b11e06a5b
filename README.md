# Dough Won't Wait

A vast bakery at night, seen from above and drawn by WebGPU. Trays of loaves, buns and pastries ride
belts through mixers, rising rooms, ovens and cooling spirals to the vans. Rising dough can't be
paused, so the scheduler starts from a free deck in an oven at the right heat, works backward to a
mixer, and books every stretch of belt before any flour is wet. The floor ripples from cream to brown
as dawn comes. A night lasts about seven minutes, and a first visit opens a third of the way into one.

    stet run     # serves it at http://127.0.0.1:8080, for a browser that has WebGPU
    stet prove   # proves the claims
    stet test    # runs the tests, some of them in Chromium

## What you can do
- **Look.** Drag and zoom. Tap a tray for its ticket and its route, a station for its bookings and how
  busy it is, or an empty belt for how busy that cell is. A finger chooses just what a mouse does, and a
  card that opens under it waits for a further tap.
- **See what will be missed.** The top bar says what dawn will bring if you touch nothing more, counting
  the orders still to come. After a rush order, a change to the floor or a dusk, it says "Working it
  out" until that's known again. That's about a second on the first floor, and no longer on one that
  gives no recipe a whole journey, but can be ten or more on a poor one that still bakes. From 06:00
  until dusk it reads "Night's report".
- **Read the report,** by tapping the forecast or pressing N. It has tonight's pieces for each recipe,
  how busy each kind of station is, and the busiest cell of belt, leaving out what's taped off. Short
  is the forecast, or from dawn what was missed, and a rush order is never short. "Show me" closes the
  report and any notices, and marks that cell. Cells are compared before rounding, and a tie goes to
  the northernmost, then the westernmost.
- **See where it's crowded.** Traffic, or T, tints each belt and station by the percent that its card
  shows: quiet below 40%, busy from 40% and crowded from 70%. It starts off, and isn't saved.
- **Draw belts,** the way that the trays should go. One cold oven is waiting for its two. A stretch
  that runs against another belt isn't laid, even if that one is taped off, and the page says so.
- **Find the loose doors.** A door has a green ring until open belts link it to an open station of the
  kind before or after, by a ride that some recipe allows. That's at most 36 cells from a mixer to a
  room and 60 for each later ride, by the shortest way, counting the cells outside both doors. Up to six
  loose doors have a label, which reads "Belt too long" if the door's only links are longer. At any zoom,
  no label covers another, or the ring of a loose door. Where there's no room for a label it's left
  out, since the ring still marks its door. A belt that's drawn from or to a cell beside a ring goes to
  that door.
- **Add ovens,** rising rooms, spirals and mixers, or remove them. A new one joins itself to belts
  nearby. What you remove is taped off, and stays until the dough that's counting on it has passed.
- **Undo what you last built,** with the button beside the tools or Ctrl+Z (⌘Z on a Mac). It takes back
  the last belt, or the last station and the belts by which that joined itself. New joins between old
  belts go too, and any tape that was lifted goes back. Batches that were booked to use what goes are
  planned again, and every other booking stays. But mixed dough and rush orders always keep their
  bookings, so whatever they're counting on is taped off, and goes once they've passed. Until then it
  can be opened again, like anything that's been removed.
  There's one step and no redo. It keeps through rush orders, dawn, dusk and tries that change nothing,
  and is lost at a change made with Remove, a reload, Start over, or a restart by another tab. If you
  build while paused and undo straight away, the night goes exactly as if you hadn't, but it's still
  been a change to the floor, so a reload opens at 21:00.
- **Tap in rush orders.** They're pink, and push aside standing orders that aren't mixed yet. Each
  takes the soonest place, however many batches that moves. One that can't reach an oven within two
  and a half hours is refused. If a kind of station has none open, the refusal names the first such
  kind on a tray's journey. Otherwise it blames the belts if the recipe has no whole journey, which
  goes by open belts and stations from a mixer to a dock, with each ride within the recipe's limit. It
  blames other dough only if the order would be taken on the same floor with nothing booked.
- **Fill the night's orders.** The first floor falls a little short, and what has no booking at dawn
  is missed. The note at dawn then names the recipe that fell shortest in pieces, or the earlier of
  two, and the first kind of station that has none open. After a night with nothing missed, the orders grow.
- **Come back to your floor and your nights.** The browser saves the floor, the night's number and the
  size of the orders, but not the clock, the dough or rush orders. A reload opens at 21:00: on the same
  night before 06:00, and on the next from then on. Until there's been a dawn or a change to the floor,
  it opens as a first visit does. A floor that was saved with no night opens on night 1.
- **Open several tabs.** A dawn in one doesn't disturb another. The later night is kept, with its own
  size of orders, and on the same night the larger orders are. A change to the floor restarts the other
  tabs at 21:00 on the night that's kept, but a try that changes nothing leaves them alone.
- **Start over,** in the help. It brings back the first floor, night 1 and the usual orders, in every
  tab. Nothing else goes back to an earlier night.
- **Use the keyboard.** A tool's key puts the focus on the floor. The arrows then move a cursor, which
  the view follows, and Enter uses the tool, once at each end of a belt. Press ? for the other keys.

## Known limits
- **A spiral takes up a square,** though it's drawn round. Remove on a corner that looks like bare floor
  removes the spiral, and Undo can't bring it back.
- **A finger can't draw a very short belt without zooming in.** A drag of a cell or two counts as a tap,
  so it lays nothing, and nothing says so.
- **On a phone on its side, some things are covered.** At 568 by 320, a notice lies over the speed buttons
  and Help, the open report covers the floor and the zoom buttons, and the signs above the floor overlap.
- **After a browser crash,** the page may say that the floor was changed in another tab when there's no
  other. It has only recovered your last change, and nothing is lost.

## How busy
Busy is the share of the last hour, which is this tick and the 179 before, in which a cell of belt or a
station's slot held a tray. A station's figure is over all its slots, and a kind's is over all that are
open. Percents are whole, and halves round up. Bookings don't count until their trays come. Time before
a thing was built is idle, even where another stood, and so is time before a night is reopened at 21:00.
What's taped off and opened again before it goes keeps its figure.

## The recipes
A batch is a train of 6 trays. Times are in minutes, and a tick is 20 seconds, in which a tray rides
one cell. A stay has a least and a most, and a ride to the next station has only a most. A test reads
this table, and fails if the code's differs.

| Recipe | Pieces | Heat | Mix | Ride | Rise | Ride | Bake | Ride | Cool | Ride | Load |
|-|-|-|-|-|-|-|-|-|-|-|-|
| Sourdough | 6 | 240°C | 6-8 | 12 | 50-62 | 20 | 33-36 | 20 | 20 | 20 | 1 |
| Baguettes | 18 | 240°C | 4-6 | 12 | 36-44 | 20 | 20-22 | 20 | 20 | 20 | 1 |
| Tin loaves | 12 | 210°C | 6-8 | 12 | 42-52 | 20 | 28-31 | 20 | 20 | 20 | 1 |
| Croissants | 12 | 210°C | 4-6 | 9 | 34-40 | 14 | 16-18 | 17 | 20 | 20 | 1 |
| Milk buns | 24 | 180°C | 4-6 | 9 | 24-30 | 17 | 15-17 | 17 | 20 | 20 | 1 |
| Cinnamon swirls | 24 | 180°C | 4-6 | 9 | 28-35 | 14 | 17-19 | 17 | 20 | 20 | 1 |

To change its heat, an oven stands empty for a minute for every 10°C.

## The rules, and what's proved
These are proved whatever the planner proposes, and after any ticks, rush orders and changes to the
floor. The proofs cover calls that return, and don't rule out a panic. They also take the floor on trust.
Only tests show that the belts and slots in a booking are really there, and stay until its trays have
passed.

- **A batch starts only when every later step is booked.** It's booked whole, before its mixing
  begins. Each stay and each ride is within its recipe's limits, with no pause between, and every
  ride has at least one cell. That the code's limits are those in the table above is tested.
- **Trays that share an oven need the same temperature,** and the oven's thermometer reads just that
  for as long as any tray is in it, even if the oven is taped off.
- **Two trays never meet** on one cell of belt, whether they're of one batch or of two. Two batches
  never share a slot of a station.
- **Rush orders never spoil dough that's already mixed,** and nor does a tick, a removal or an undo. A
  batch that's mixed, or is itself a rush order, keeps all of its bookings until its last tray is
  delivered.
- **An undo takes back only what you last built.** It's proved to leave the clock alone, and to send
  back just the unmixed standing orders that are found to need what goes. It works once, and changes
  nothing if there's nothing to undo. No tick or rush order uses it up. That the floor ends up as it
  was is only tested, apart from one step: taping off is proved to mark just what's new or had tape
  before. Finding what a batch needs is only tested too.
- **A rush order that's taken** is booked as the recipe that was asked for, reaches an oven within two
  and a half hours, and moves only what's in its way. One that's refused changes nothing.
- **Every piece is accounted for.** The ledger's six figures add up to the pieces ordered tonight, and
  each is just the pieces of the batches that stand there. A batch moves as one: it's dough from the
  start of its mixing until its first tray is in the oven, and is in the vans once its last tray is
  through a dock. A batch that's pushed aside goes back to waiting. A change to the floor can send
  batches back too, but leaves the counts of what's ordered, in the vans and missed as they were.
- **Each night is settled.** A standing order that keeps its booking is delivered by dawn. What's
  waiting then is missed, and nothing is missed at any other time. At dusk the ledger starts again
  with just the unfinished orders and the new ones, and orders grow by a tenth of the usual amount
  if, and only if, none was missed.
- **A night grows the orders once at most.** Dawn settles the next night's number and the size of its
  orders. Nothing else changes those, and dusk doesn't add the tenth again.
- **Only Start over lowers the saved night.** Of two nights the later is kept, with its own size of
  orders, and of two sizes for one night the larger. Except on a first visit, the saved night opens at
  21:00, with its first orders waiting and nothing else in its ledger. When the page saves, and when it
  restarts a tab, are only tested.
- **The forecast is what dawn misses,** recipe by recipe, if you touch nothing until then. It's worked
  out on a copy, so it can't change the bakery. That the page asks again after every change, and shows
  no old answer meanwhile, is only tested.
- **The report accounts for every piece.** In each row and in the total, what's ordered is waiting, on
  the way, in the vans or missed, and the totals are the ledger's. That each figure is in the right
  row and column is tested.
- **The busiest belt is open, and no open one is busier.** Ties between cells, ties for the recipe that
  fell shortest, and the rounding of percents all go as described above. Counting the trays that passed
  is only tested.
- **No door's label covers another, a loose door's ring or a marked cell of belt,** and one is left out
  only for that reason, or if six are shown already. That's proved of the boxes that are worked out for
  them. That the page draws the labels in those, each beside its door and clear of the rings, is tested.

**Checked at run time.** The schedule checks each batch that the planner offers, and is proved to
accept just those that keep its rules. The bakery panics if one is refused. That this never happens is
only tested.

**Only tested.** A planner that found nothing would keep every rule above. The owner has decided that
tests are enough for the routes, removals and vans. So tests, and no proofs, show:
- that each route follows real belts to a station of the right kind, that no station takes more batches
  than it has slots, and that nothing is removed from under mixed dough, even while the floor is changed
  at random through night, dawn and dusk;
- that what's taped off takes no more bookings, moves only the unmixed batches that needed it, goes
  once the last tray has passed, and can be opened again;
- that an undo leaves open just the belts, joins and stations that were open before the last thing was
  built, against a slow model, while the floor is changed at random through night, dawn and dusk;
- that building and undoing at once leaves the bakery as it was, down to the planner's diary;
- what ends the step and what doesn't, and that an undo is saved and other tabs follow it;
- that the planner finds journeys at all, and fills most of the orders;
- that a rush order gets the soonest place in any oven, and is refused only if there's none. Each ride
  takes the shortest free way to its station, and the planner needn't try detours, so a place that
  needs one to use up time isn't found;
- that a saved floor is read back as it was, less what was taped off;
- that the page saves at each dawn, opens what was saved, and follows other tabs as described above,
  even if it has missed one's save, or the browser recovers a night after a crash;
- that a try that changes nothing saves nothing, after changes at random through a night;
- which doors are loose, which of those have a belt that's too long, and which recipes have a whole
  journey, against a slow model on random floors;
- that with no whole journey, the forecast's work stays under twice the first floor's;
- that each belt's and station's figure is that of the trays that really passed, against a slow model
  that looks at every tray on every tick, while the floor is changed at random;
- that measuring and forecasting change no booking, by checksums of three nights from before either;
- the wording of the note at dawn and of a refusal, and the kind of station that they name;
- that with nothing booked, a rush order is taken just when its recipe has a whole journey, so a refusal
  doesn't blame other dough wrongly;
- that neither the hint nor a toast covers the zoom buttons, at 105 sizes of window, that nothing in
  either bar overlaps or is off the screen, and that on a phone the report fits and "Show me" leaves
  its cell uncovered;
- that each tool does the same by the keyboard as by the pointer, and that a tap with Look does the same
  by finger as by mouse. The finger is Chromium's emulation, and no real phone has been tried;
- the size of the standing orders, and the pieces in a batch;
- that an oven warms and cools by degrees, and stands empty for the whole of a changeover;
- that the vans carry away all that's delivered, at most eight batches to a van. Bread that comes
  between two vans waits under the awning, and the ledger already counts it as in the vans;
- the picture and the page, including that each of the ledger's figures has the right label. Tests on
  a software GPU look for belts, stations, dough, bread, vans, steam, sparks, ripples, dawn,
  Traffic's tints and the tools' work, and read the text. It hasn't been run on a real GPU.

## The code
It's all in site/src.

| | |
|-|-|
| rules/ | Recipes, batches, the schedule and the ovens' thermometers. promises.stet restates the schedule's rules for one tray at one moment. |
| floor/ | Belts and stations, what they join up, the first layout, and the plan that's saved. |
| planning/ | Choosing a heat for an oven, and finding a journey around a place in it. |
| bakery.stet | Runs those together, a tick of twenty seconds at a time. |
| ledger.stet | Turns the night's batches into the pieces that the page shows. |
| rows.stet | The same pieces recipe by recipe, for the report. |
| forecast.stet | Runs a copy of the bakery on to dawn. page/outlook.stet has a worker do that. |
| traffic.stet | When trays were on each cell and in each station, and so how busy those are. |
| saving.stet | What the browser keeps, which night wins, and the bakery that a visit opens with. |
| drawing/ | The shaders. A tray's place is worked out from its bookings alone. |
| page/ | The canvas, the tools, the cards, the report and the doors' labels. |

The page uses Stet's look, icons, dialog, toasts, tooltips, shortcuts and gestures. Of extra/zoomable
it uses only the buttons, since that frame scales a finished picture and this one is redrawn at each
zoom. The report's table is extra/data_table's, but a ticket is a timeline and a plain list. The report
isn't a dialog, since the floor and the keys have to go on working while it's open.
