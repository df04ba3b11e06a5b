# Dough Won't Wait

This is a game for home bakers who would like to admire their own timing problem at an enormous scale.
It shows a vast bakery at night, seen from above and drawn in the browser by WebGPU. Trays of loaves, buns
and pastries ride belts through mixers, rising rooms, ovens and cooling spirals to the vans, and the floor
ripples from cream to brown as dawn comes.

Rising dough can't be paused. So the planner starts from a free deck in an oven at the right heat, works
backward to a mixer, and books every stretch of belt before any flour is wet. You draw belts, add ovens and
tap in rush orders, and try to fill every order by dawn.

## Running it

    stet run     # serves it at http://127.0.0.1:8080, for a browser that has WebGPU
    stet prove   # proves the claims
    stet test    # runs the tests, many of them in Chromium

## Your first night
A first visit opens at 23:45 with its clock already running, and what a change achieves depends on the
moment when you make it. So this example begins by stopping the clock and setting it back.

1. Press P to pause. Press ? for the help, choose "Start over", and then "Go back to the first floor".
   This also wipes any game that you had saved. The clock now stands at 23:45, and the top bar soon says
   "On course to miss 426". That's how many pieces won't be baked by dawn.
2. Find the cold oven, halfway down the floor. It has a green ring at each door, because it has no belts.
3. Choose Belt in the bottom bar. A belt ends four cells above the ring that says "Needs a belt in". Drag
   from its last cell straight down to the ring.
4. Drag from the ring that says "Needs a belt out" straight down to the belt that's four cells below. The
   top bar now says "On course to fill every order".
5. Choose 10×, and watch the oven light. In about half a minute, a note says "Dawn. 10,632 pieces are on
   their way, and none was missed. Tomorrow's orders will be larger."

The same two belts can leave you 48 pieces short if you draw them just a minute later, at 23:46. If that
happens, add an oven or draw a belt round a crowded stretch, and see what the top bar makes of it.

## The rules
### Nights
A night runs from dusk at 21:00 until dawn at 06:00, which takes about seven minutes at the normal speed.
Standing orders come in as it goes on, and the first floor falls a little short of them. Whatever has no
booking at dawn is missed. The note at dawn then names the recipe that fell shortest in pieces, or the
earlier of two in the table below, and the first kind of station that has none open. The next night's orders
grow by a tenth of the usual amount if, and only if, nothing was missed.

The ledger in the top bar says where tonight's pieces are. A batch moves through it as one. It's dough from
the start of its mixing until its first tray is in the oven, and it's in the vans once its last tray is
through a dock. A van takes at most eight batches, and bread that comes between two vans waits under the
awning. At dusk, the ledger starts again with just the unfinished orders and the new ones.

### The recipes
A batch is a train of 6 trays. Times are in minutes, and a tick is 20 seconds, in which a tray rides one
cell. A stay has a least and a most, and a ride to the next station has only a most.

| Recipe | Pieces | Heat | Mix | Ride | Rise | Ride | Bake | Ride | Cool | Ride | Load |
|-|-|-|-|-|-|-|-|-|-|-|-|
| Sourdough | 6 | 240°C | 6-8 | 12 | 50-62 | 20 | 33-36 | 20 | 20 | 20 | 1 |
| Baguettes | 18 | 240°C | 4-6 | 12 | 36-44 | 20 | 20-22 | 20 | 20 | 20 | 1 |
| Tin loaves | 12 | 210°C | 6-8 | 12 | 42-52 | 20 | 28-31 | 20 | 20 | 20 | 1 |
| Croissants | 12 | 210°C | 4-6 | 9 | 34-40 | 14 | 16-18 | 17 | 20 | 20 | 1 |
| Milk buns | 24 | 180°C | 4-6 | 9 | 24-30 | 17 | 15-17 | 17 | 20 | 20 | 1 |
| Cinnamon swirls | 24 | 180°C | 4-6 | 9 | 28-35 | 14 | 17-19 | 17 | 20 | 20 | 1 |

An oven warms and cools by degrees, and stands empty meanwhile, for a minute for every 10°C. A recipe has a
*whole journey* if open belts and stations lead from a mixer to a dock, with each ride within its limit.

### Looking
Drag to move the view, and scroll or pinch to zoom. With Look, tap a tray for its ticket and its route, a
station for its bookings and how busy it is, or an empty belt for how busy that cell is. A finger chooses
just what a mouse does, and a card that opens under it waits for a further tap.

Every tool works by the keyboard too. Its key puts the focus on the floor. The arrows then move a cursor,
which the view follows, and Enter uses the tool, once at each end of a belt. The help lists the other keys.

### Building and removing
Draw a belt the way that the trays should go. A stretch that runs against another belt isn't laid, even if
that one is taped off, and the page says so. You can also add ovens, rising rooms, spirals and mixers, and a
new one joins itself to belts nearby.

Remove tapes off a belt, or any station but a dock. What's taped off takes no more bookings. The batches
that were booked to use it are planned again, and every other booking stays. But mixed dough and rush orders
are *firm*, and always keep their bookings, so it only goes once the last of those has passed. Until then,
it can be opened again.

A door is *loose*, and has a green ring, until open belts link it to an open station of the kind before or
after, by a ride that some recipe allows. That's at most 36 cells from a mixer to a room and 60 for each
later ride, by the shortest way, counting the cells outside both doors. A belt that's drawn from or to a
cell beside a ring goes to that door.

Up to six loose doors have a label, which reads "Belt too long" if the door's only links are longer. At any
zoom, a label is left out if it would cover another, a loose door's ring or a marked cell of belt.

### Undo
The button beside the tools, or Ctrl+Z (⌘Z on a Mac), takes back the last belt, or the last station and the
belts by which that joined itself. They go as if you had removed them, so firm batches may keep them there
for a while. New joins between old belts go too, and any tape that was lifted goes back.

There's one step and no redo. It keeps through rush orders, dawn, dusk and tries that change nothing. It's
lost at a change made with Remove, a reload, Start over, or a restart by another tab. If you build while
paused and undo straight away, the night goes exactly as if you hadn't, though that still counts as a change
to the floor when you reload.

### Rush orders
A rush order's trays are pink. It takes the soonest place in any oven, and the unmixed standing orders in
its way go back to waiting, however many they are. Each ride takes the shortest free way to its station, so
the planner may not find a place that needs a detour to use up time.

One that can't reach an oven within two and a half hours is refused. If a kind of station has none open, the
refusal names the first such kind on a tray's journey. Otherwise it blames the belts if the recipe has no
whole journey. It blames other dough only if the order would be taken on the same floor with nothing booked.

### The forecast and the report
The top bar forecasts what dawn will bring if you touch nothing more, counting the orders still to come.
After a rush order, a change to the floor or a dusk, it says "Working it out" until that's known again. That
takes about a second on the first floor, and no longer on one that gives no recipe a whole journey, but can
take ten or more on a poor one that still bakes. From 06:00 until dusk, it reads "Night's report".

Tap the forecast, or press N, for the report. It has tonight's pieces for each recipe, where Short is the
forecast, or from dawn what was missed. A rush order is never short. It also says how busy each kind of
station is and finds the busiest cell of belt, leaving out what's taped off. Cells are compared before
rounding, and a tie goes to the northernmost, then the westernmost. "Show me" closes the report and any
notices, and marks that cell.

### How busy
Busy is the share of the last hour, which is this tick and the 179 before, in which a cell of belt or a
station's slot held a tray. A station's figure is over all its slots, and a kind's is over all that are
open. Percents are whole, and halves round up. Bookings don't count until their trays come. Time before a
thing was built is idle, even where another stood, and so is time before a night is reopened at 21:00.
What's taped off and opened again before it goes keeps its figure.

Traffic, or T, tints each belt and station by the percent that its card shows: quiet below 40%, busy from
40% and crowded from 70%. It starts off, and isn't saved.

### Saving, and other tabs
The browser saves the floor, less what's taped off, along with the night's number and the size of its
orders. It doesn't save the clock, the dough or rush orders. A reload opens at 21:00, on the same night
before 06:00 and on the next from then on. Until there's been a dawn or a change to the floor, or if the
save can't be read, it opens as a first visit does. A floor that was saved with no night opens on night 1.

A dawn in one tab doesn't disturb another. The later night is kept, with its own size of orders, and on the
same night the larger orders are. A change to the floor restarts the other tabs at 21:00 on the night that's
kept, but a try that changes nothing saves nothing, and leaves them alone.

Start over, in the help, brings back the first floor, night 1 and the usual orders, in every tab.

## Known limits
- **A spiral takes up a square,** though it's drawn round. Remove on a corner that looks like bare floor
  removes the spiral, and Undo can't bring it back.
- **A finger can't draw a very short belt without zooming in.** A drag of a cell or two counts as a tap,
  so it lays nothing, and nothing says so.
- **On a phone on its side, some things are covered.** At 568 by 320, a notice lies over the speed buttons
  and Help, the open report covers the floor and the zoom buttons, and the signs above the floor overlap.
- **After a browser crash,** the page may say that the floor was changed in another tab when there's no
  other. It has only recovered your last change, and nothing is lost.

## What is proved
These hold whatever the planner proposes, and after any ticks, rush orders and changes to the floor. The
proofs cover calls that return, and don't rule out a panic. They also take the floor on trust, so they don't
show that the belts and slots in a booking are really there.

- **A batch starts only when every later step is booked.** Each stay and each ride is within its recipe's
  limits, with no pause between, and every ride has at least one cell.
- **Trays that share an oven need the same temperature,** and the oven's thermometer reads just that for as
  long as any tray is in it, even if the oven is taped off.
- **Two trays never meet** on one cell of belt, whether they're of one batch or of two. Two batches never
  share a slot of a station.
- **Nothing spoils a firm batch.** No rush order, tick, removal or undo changes any of its bookings before
  its last tray is delivered.
- **A rush order that's taken** is booked as the recipe that was asked for, reaches an oven in the time
  allowed, and moves only what's in its way. One that's refused changes nothing.
- **An undo works once,** and changes nothing if there's nothing to undo. No tick or rush order uses it up.
  It leaves the clock alone, and sends back just the unmixed standing orders that are found to need what
  goes. Of its work on the floor, one step is proved: it tapes off just what's new or had tape before.
- **Every piece is accounted for.** The ledger's six figures add up to the pieces ordered tonight, and each
  is just the pieces of the batches that stand there. A change to the floor leaves the counts of what's
  ordered, in the vans and missed as they were. In each row of the report and in its total, what's ordered
  is waiting, on the way, in the vans or missed, and the totals are the ledger's.
- **Each night is settled at dawn.** A standing order that keeps its booking is delivered by then, and
  nothing is missed at any other time. The next night's number, the size of its orders and its ledger follow
  the rules above. Nothing but dawn changes that number or size, so a night grows the orders once at most.
- **Only Start over goes back to an earlier saved night,** and the right one of two nights is kept. Except
  on a first visit, the saved night opens at dusk, with its first orders waiting and nothing else in its
  ledger.
- **The forecast is just what dawn misses,** recipe by recipe. It's worked out on a copy, so it can't change
  the bakery.
- **The busiest belt is open, and no open one is busier.** Ties between cells, ties for the recipe that fell
  shortest, and the rounding of percents all follow the rules above.
- **The doors' labels keep clear of each other and the rings,** and one is left out only for that reason, or
  because six are shown already. That's proved of the boxes that are worked out for them.

One thing is checked as the program runs. The schedule checks each batch that the planner offers, and is
proved to accept just those that keep its rules. The bakery panics if one is refused.

## What is only tested
Every other rule is only tested. That matters most in these places.

**The planner.** One that found nothing would keep every proved rule. Tests show that it finds journeys,
fills most of the orders, and never offers a batch that's refused. They check against a slow model that a
rush order gets the soonest place and is refused only if there's none, and that with nothing booked it's
taken just when its recipe has a whole journey. They also show that measuring the traffic and forecasting
change no booking.

**The floor.** Tests change it at random through night, dawn and dusk. They show that each route follows
real belts to a station of the right kind, that no station takes more batches than it has slots, and that
nothing is removed from under mixed dough. Finding the batches that need what's taped off is only tested,
and so is that an undo brings back the floor as it was. That, the loose doors, the whole journeys and the
counting of the trays that passed are each compared with a slow model.

**The numbers.** A test reads the recipes' table above, and fails if the code's differs. Others check the
size of the standing orders, the ovens' changeovers, and that the vans carry away all that's delivered.

**Saving.** Tests show that a floor is read back as it was saved, and when the page saves and restarts a
tab. They include a tab that has missed another's save, and a night that the browser recovers after a crash.

**The page.** No proof covers what it shows or does. Tests play the first night above, read the notices, and
check that each figure and each door's label is in its place. They show that the page asks for a forecast
after every change and gives no old answer meanwhile, and that with no whole journey its work stays under
twice the first floor's. They compare the keyboard with the pointer, and a finger with the mouse. At 105
sizes of window, neither the hint nor a notice covers the zoom buttons. Nothing in either bar overlaps or is
off the screen, and on a phone the report fits and "Show me" leaves its cell uncovered.

**The picture.** Tests on a software GPU look for belts, stations, dough, bread, vans, steam, sparks,
ripples, dawn, Traffic's tints and the tools' work. The finger is Chromium's emulation, and nothing has been
tried on a real GPU or a real phone.

## The code
It's all in site/src. A file's tests are beside it, with the same name and the ending .tests.

| | |
|-|-|
| rules/ | Recipes, batches, the schedule and the ovens' thermometers. promises.stet restates the schedule's rules for one tray at one moment. |
| floor/ | Belts and stations, the survey of what they join up, the first layout, and the plan that's saved. |
| planning/ | Choosing a heat for an oven, and finding a journey around a place in it. |
| bakery.stet | Runs those together, a tick at a time. |
| bakery/ | Its parts: nights and orders, booking, building, undo, and the clearing of tape. |
| ledger.stet, rows.stet | The night's batches as pieces, in all and recipe by recipe. |
| forecast.stet | Runs a copy of the bakery on to dawn. page/outlook.stet has a worker do that. |
| traffic.stet | When trays were on each cell and in each station, and so how busy those are. |
| yard.stet | The vans, as they're loaded and leave. |
| saving.stet | What the browser keeps, which night wins, what a visit opens with, and why a tab restarts. |
| drawing/ | The shaders. A tray's place is worked out from its bookings alone. |
| app.stet, page/ | The canvas, the bars, the tools, the cards, the report and the doors' labels. |
| page/game.stet | The bakery that the page shows. Beside it, pace.stet runs its clock, choice.stet has what's chosen, tabs.stet saves it and follows other tabs, and notices.stet words what's said. |
| bakeries.tests | Bakeries for tests to start from. |
| looking.tests | Helpers for tests that open the page. |

The page uses Stet's look, icons, dialog, toasts, tooltips, shortcuts and gestures. Of extra/zoomable it
uses only the buttons, since that frame scales a finished picture and this one is redrawn at each zoom. The
report's table is extra/data_table's, but a ticket is a timeline and a plain list. The report isn't a
dialog, since the floor and the keys have to go on working while it's open.
