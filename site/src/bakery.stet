// The whole bakery: its floor, its schedule, and the orders that come in night after night.
import json { Json }
import ./floor/floor { Floor, Link }
import ./floor/connections { Survey, survey_of }
import ./floor/layout
import ./floor/station { Station }
import ./planning/diary { Diary }
import ./planning/ovens
import ./rules/batch { Batch, Step, Tray, can_coexist }
import ./rules/clock
import ./rules/demand
import ./rules/recipes { Recipe, trays_per_batch }
import ./rules/schedule {
  Schedule, Tally, count_of, is_balanced, is_rebooked, mixes_only_what_was_booked,
  spares_firm_batches,
}
import ./rules/thermometers { Thermometers }
import ./traffic { Traffic }
import ./yard { Yard }

const bookings_per_tick = 2

// The diary is written afresh this often, to drop what's past.
const diary_life = 30 * clock.minute

// After a night on which nothing was missed, orders grow by this many percent of the usual amount.
const growth = 10

// A booking counts as recent for this long.
const recent_ticks = 24

pub data Booking { id: Int, time: Int }

// `index` counts from 0. The greater of two is the later, or else the one with the larger orders.
pub data Night { index: Size = 0, demand_percent: Size = 100 }
pub Night is Ordered
pub Night is Json

pub type Bakery {
  pub readonly schedule: Schedule,
  pub readonly floor: Floor,
  pub readonly survey: Survey,
  pub readonly yard: Yard,
  pub readonly demand_percent: Size,
  pub readonly recent_bookings: List<Booking> = [],
  traffic: Traffic = Traffic(),
  diary: Diary = Diary(),
  thermometers: Thermometers = Thermometers(),
  tallies_at_dusk: [Tally; 6] = [Tally {}; 6],

  // The floor just before the last belt or station was built, for as long as that can be undone.
  earlier_floor: Floor? = none,
}
  // Tonight's count leaves out only orders that were delivered or missed, so it still adds up.
  claim every recipe: Recipe {
    is_settled(@tallies_at_dusk[Int(recipe)], @schedule.tally(recipe))
  }
  // A standing order that has a booking is in its van by dawn.
  claim every _, batch in @schedule.batches {
    batch.is_rush or batch.finish() <= clock.dawn_of(@schedule.now)
  }
  // Every oven will be at the right heat for each batch that's booked in it.
  claim @thermometers.are_in_time(@schedule.batches, @schedule.now)
  // The page changes a bakery only by its methods, so these hold whatever a person does.
  claim every method { spares_firm_batches(old @schedule, @schedule) }
  claim every method { mixes_only_what_was_booked(old @schedule, @schedule) }
  // Only a dawn changes the night that's to be played, as `tick` claims.
  claim every method except [run_until, tick, move_clock, begin_night, end_night] {
    keeps_its_night(old self, self)
  }
  // Only time and rush orders change what's been ordered, delivered or missed. `tick` and `rush`
  // claim just how, and the other exceptions repeat a tick or are parts of one.
  claim every method except [
    run_until,
    tick,
    move_clock,
    begin_night,
    end_night,
    take_orders,
    rush,
  ] {
    @now() == old @now()
      and @demand_percent == old @demand_percent
      and every it: Recipe { is_rebooked(@tonight(it), old @tonight(it), 0) }
  }
  // Time and rush orders leave the step that can be undone.
  claim every method except [lay_belt, build, close_belts, set_closed, undo] {
    identical(@earlier_floor, old @earlier_floor)
  }

// Whether `earlier` counts only orders that are over and done with, and which `total` has too.
spec fn is_settled(earlier: Tally, total: Tally) -> Bool {
  earlier.ordered == earlier.delivered + earlier.missed
    and 0 <= earlier.delivered <= total.delivered
    and 0 <= earlier.missed <= total.missed
}

pub fn Bakery.new() -> Bakery { Bakery.at_dusk(layout.first_floor(), Night {}) }

pub fn Bakery.at_dusk(floor: Floor, night: Night) -> Bakery {
  claim result.now() == night.index * clock.day and result.unsettled_night() == night
  claim result.has_only_first_orders()

  var bakery = Bakery {
    schedule: Schedule(now: night.index * clock.day),
    demand_percent: night.demand_percent,
    floor,
    survey: survey_of(floor),
    yard: Yard(floor.open_stations(:ship)),
  }

  bakery.take_orders()
  bakery
}

// Whether the night's first orders are waiting, and nothing is booked, delivered or missed.
pub spec fn Bakery.has_only_first_orders(self) -> Bool {
  @schedule.batches.size == 0 and every it: Recipe {
    spec first = demand.orders_at(0, it, @demand_percent)
    @tonight(it) == Tally { ordered: first, waiting: first }
  }
}

pub fn Bakery.now(self) -> Int { @schedule.now }

// From a little after dawn until dusk, unless there's a rush order to bake.
pub fn Bakery.is_resting(self) -> Bool {
  @now() > clock.dawn_of(@now()) + 15 * clock.minute and @schedule.batches.size == 0
}

// The first night whose dawn hasn't come, which is tomorrow's from 06:00 on.
pub fn Bakery.unsettled_night(self) -> Night {
  index = clock.night_of(@now())
  if @now() < clock.dawn_of(@now()) { return Night { index, demand_percent: @demand_percent } }
  Night { index: index + 1, demand_percent: @tomorrows_demand() }
}

pub fn Bakery.run_until(edit self, time: Int) {
  claim @now() == max(time, old @now())
  claim if time < clock.dawn_of(old @now()) { keeps_its_night(old self, self) }

  while @now() < time { @tick() }
}

pub fn Bakery.tick(edit self) {
  claim @now() == old @now() + 1
  claim every it: Recipe { counts_a_tick(old self, self, it) }
  claim @demand_percent == next_demand(old self)
  claim settles_only_at_dawn(old self, self)

  // At dawn, nothing is left waiting, and only rush orders are still on their way.
  claim if is_dawn(@now()) {
    (every it: Recipe { @tonight(it).waiting == 0 })
      and every _, batch in @schedule.batches { batch.is_rush }
  }

  @yard.load(@schedule)
  @move_clock()
  @traffic.record(@schedule)
  if @now() % diary_life == 0 { @rewrite_diary() }
  now = @now()
  @recent_bookings.retain(booking => booking.time + recent_ticks > now)
  @fill_next_oven()
  @clear_what_is_closed()
}

pub fn Bakery.celsius(self, oven: Int) -> Int { @thermometers.celsius(oven) }

pub fn Bakery.belt_percent(self, cell: Int) -> Int { @traffic.of_belt(cell, @now()).percent() }

// How busy one or more stations are together.
pub fn Bakery.stations_percent(self, ids: [Int]) -> Int {
  @traffic.of_stations(ids, @floor, @now()).percent()
}

pub fn Bakery.busiest_belt(self) -> Int? { @traffic.busiest_belt(@floor, @now()) }

pub proof fn no_tray_bakes_at_the_wrong_heat(bakery: Bakery, tray: Tray) {
  claim every _, batch in bakery.schedule.batches {
    if batch.step(:bake).holds(tray, bakery.now()) {
      bakery.celsius(batch.step(:bake).station) == batch.recipe.heat.celsius
    }
  }
}

// ## Orders

spec fn is_dusk(time: Int) -> Bool { time % clock.day == 0 }

spec fn is_dawn(time: Int) -> Bool { time % clock.day == 9 * clock.hour }

// What a tick does to tonight's count of a recipe. A new night starts with the orders that are
// still unfinished, and with nothing else from the last.
spec fn counts_a_tick(before: Bakery, after: Bakery, recipe: Recipe) -> Bool {
  (was, now) = (before.tonight(recipe), after.tonight(recipe))
  new_orders = demand.orders_at(after.now(), recipe, after.demand_percent)
  finished = before.schedule.batches.values()
    .count(batch => batch.recipe == recipe and batch.finish() <= after.now())
  if is_dusk(after.now()) {
    now.ordered == was.ordered - was.delivered - finished - was.missed + new_orders
      and now.delivered == 0
      and now.missed == 0
  } else {
    now.ordered == was.ordered + new_orders
      and now.delivered == was.delivered + finished
      and now.missed == was.missed + (if is_dawn(after.now()) { was.waiting } else { 0 })
  }
}

// Orders grow only at dusk, and only after a night on which nothing was missed.
spec fn next_demand(before: Bakery) -> Int {
  before.demand_percent + (if is_dusk(before.now() + 1) and is_filled(before) { 10 } else { 0 })
}

// A dawn moves on by one night, whose orders are larger only if nothing was missed. No other tick
// changes the night that's to be played, so the dusk that follows doesn't grow its orders again.
spec fn settles_only_at_dawn(before: Bakery, after: Bakery) -> Bool {
  if not is_dawn(after.now()) { return keeps_its_night(before, after) }
  if before.unsettled_night() returns was and after.unsettled_night() returns now {
    now.index == was.index + 1
      and now.demand_percent == was.demand_percent + (if is_filled(after) { 10 } else { 0 })
  }
}

spec fn keeps_its_night(before: Bakery, after: Bakery) -> Bool {
  if before.unsettled_night() returns was and after.unsettled_night() returns now { now == was }
}

spec fn is_filled(bakery: Bakery) -> Bool {
  every it: Recipe { bakery.tonight(it).missed == 0 }
}

// The part of a tick that changes the count of orders, and the ovens' heat.
fn Bakery.move_clock(edit self) {
  claim @now() == old @now() + 1
  claim every it: Recipe { counts_a_tick(old self, self, it) }
  claim @demand_percent == next_demand(old self)
  claim settles_only_at_dawn(old self, self)
  claim if is_dawn(@now()) {
    every it: Recipe { @tonight(it).waiting == 0 }
  }

  @schedule.tick()
  @thermometers.follow(@schedule)
  if clock.since_dusk(@now()) == 0 { @begin_night() }
  if @now() == clock.dawn_of(@now()) { @end_night() }
  @take_orders()
}

fn Bakery.tomorrows_demand(self) -> Size {
  is_none_missed = Recipe.all.all(recipe => @tonight(recipe).missed == 0)
  @demand_percent + (if is_none_missed { growth } else { 0 })
}

fn Bakery.begin_night(edit self) {
  claim identical(@schedule, old @schedule)
  claim every it: Recipe { @tonight(it).delivered == 0 and @tonight(it).missed == 0 }
  claim @demand_percent == old @demand_percent + (if is_filled(old self) { 10 } else { 0 })

  @demand_percent = @tomorrows_demand()

  // A rush order that's still on its way counts as one of the new night's.
  for recipe in Recipe.all {
    Tally { delivered, missed, .. } = @schedule.tally(recipe)
    @tallies_at_dusk[Int(recipe)] = Tally { ordered: delivered + missed, delivered, missed }
  }
}

fn Bakery.end_night(edit self) {
  claim @now() == old @now() and @demand_percent == old @demand_percent
  claim every it: Recipe {
    spec was = old @tonight(it)
    @tonight(it).waiting == 0
      and @tonight(it).missed == was.missed + was.waiting
      and @tonight(it).ordered == was.ordered
      and @tonight(it).delivered == was.delivered
  }

  for recipe in Recipe.all { @schedule.give_up(recipe) }
}

fn Bakery.take_orders(edit self) {
  claim @now() == old @now() and @demand_percent == old @demand_percent
  claim every it: Recipe {
    spec added = demand.orders_at(@now(), it, @demand_percent)
    is_rebooked(@tonight(it), old @tonight(it), added)
      and @tonight(it).waiting == old @tonight(it).waiting + added
  }

  for recipe in Recipe.all {
    @schedule.order(recipe, demand.orders_at(@now(), recipe, @demand_percent))
  }
}

// The schedule's tally, but since dusk.
pub fn Bakery.tonight(self, recipe: Recipe) -> Tally {
  claim is_balanced(result, count_of(@schedule.batches, recipe))

  (total, before) = (@schedule.tally(recipe), @tallies_at_dusk[Int(recipe)])
  Tally {
    ordered: total.ordered - before.ordered,
    waiting: total.waiting,
    delivered: total.delivered - before.delivered,
    missed: total.missed - before.missed,
  }
}

// ## Booking

// `moved` is how many unmixed batches went back to waiting to make way for it.
pub data Rush { id: Int, moved: Int }

// It's none, and nothing is ordered, if no whole journey can be booked.
pub fn Bakery.rush(edit self, recipe: Recipe) -> Rush? {
  claim if result is none { identical(self, old self) }
  claim @now() == old @now() and @demand_percent == old @demand_percent
  claim every it: Recipe {
    is_rebooked(
      @tonight(it),
      old @tonight(it),
      if result is not none and it == recipe { 1 } else { 0 },
    )
  }

  // It's booked as what was asked for, to reach an oven within two and a half hours, and it moves
  // only what's in its way.
  claim if result is some(order) {
    @schedule.batches.get(order.id) is some(batch)
      and batch.recipe == recipe
      and batch.is_rush
      and 2 * (batch.step(:bake).from - @now()) <= 5 * clock.hour
      and every id, other in old @schedule.batches {
        if can_coexist(batch, other) { @schedule.batches.get(id) == other }
      }
  }

  if not @survey.bakeable.has(recipe) { return none }
  batch = try ovens.propose_rush(@schedule, @floor, recipe)
  booked_before = @schedule.batches.size
  id = @schedule.rush(batch) catch refusal { panic("a rush order was refused: {refusal.name}") }
  @rewrite_diary()
  Rush { id, moved: booked_before + 1 - @schedule.batches.size }
}

// The ovens take turns, one to a tick, so that no frame has much planning to do.
fn Bakery.fill_next_oven(edit self) {
  claim every it: Recipe { @tonight(it).waiting <= old @tonight(it).waiting }

  // No journey can be found then, and searching for one all night would hold up the forecast.
  if @survey.bakeable.is_empty() { return }
  open = @floor.open_stations(:bake).filter(id => not @survey.has_loose_door(@floor.station(id)))
  if open.is_empty() { return }
  oven = open[@now() % open.size]
  for _ in 0..bookings_per_tick {
    batch = ovens.propose(@schedule, @floor, @diary, oven) else return
    id = @schedule.book(batch) catch refusal {
      panic("the planner's batch was refused: {refusal.name}")
    }

    @diary.add(batch)
    @recent_bookings.push(Booking { id, time: @now() })
  }
}

fn Bakery.rewrite_diary(edit self) {
  @diary = Diary()
  for _, batch in @schedule.batches { @diary.add(batch) }
}

// ## Changing the floor

// It's false if part of the belt was left out, because another runs the other way.
pub fn Bakery.lay_belt(edit self, cells: [Int]) -> ignorable Bool {
  before = copy @floor
  is_whole = @floor.lay_belt(cells)
  if @floor != before { @earlier_floor = before }
  @survey_floor()
  is_whole
}

// Adds a station and joins it to the belts nearby. It's none if there's no room.
pub fn Bakery.build(edit self, station: Station) -> Int? {
  (before, belts) = (copy @floor, connections.feeders(@floor, station))
  id = try @floor.add(station)
  for belt in belts { @floor.lay_belt(belt) }
  @earlier_floor = before
  @survey_floor()
  id
}

pub fn Bakery.close_belts(edit self, cells: [Int]) {
  before = copy @floor
  for cell in cells { @floor.close_belt(cell) }
  if @floor != before { @earlier_floor = none }
  @follow_tape(rewrite: :always)
}

// Tapes a station off, or opens it again.
pub fn Bakery.set_closed(edit self, station: Int, is_closed: Bool) {
  before = copy @floor
  @floor.set_closed(station, is_closed)
  if @floor != before { @earlier_floor = none }
  @follow_tape(rewrite: :always)
}

// A tick only takes away what's closed, so a survey holds until the floor is next changed.
fn Bakery.survey_floor(edit self) { @survey = survey_of(@floor) }

pub fn Bakery.can_undo(self) -> Bool { @earlier_floor is not none }

// Takes back the last belt or station. As with a removal, whatever a firm booking is counting on is
// only taped off, and goes once that has passed.
pub fn Bakery.undo(edit self) {
  claim not @can_undo() and if not old @can_undo() { identical(self, old self) }

  // A batch goes back to waiting if it isn't firm and needs what's closed, and no other is moved.
  claim if old @earlier_floor is some(earlier) and closed_back_to(earlier, old @floor) returns it {
    avoids(it, old @schedule, @schedule)
  }

  earlier = @earlier_floor.take() else return
  @floor.close_what_is_new(earlier)
  @follow_tape(rewrite: :if_a_batch_moved)
}

// Only the claim above uses this, which can't change a floor itself.
fn closed_back_to(earlier: Floor, floor: Floor) -> Floor {
  var closed = floor
  closed.close_what_is_new(earlier)
  closed
}

// When to write the diary afresh. That forgets the batches that have finished, which can change an
// oven's next heat, and so the night's bookings. Remove does it every time, even on bare floor. An
// undo does it only if it must, so that building and undoing at once leaves the night as it was.
type DiaryRewrite = always | if_a_batch_moved

// Brings the bookings, the floor and its survey into line with tape that's been put on or lifted.
fn Bakery.follow_tape(edit self, rewrite: DiaryRewrite) {
  booked_before = @schedule.batches.size
  @avoid_what_is_closed()
  if rewrite == :always or @schedule.batches.size < booked_before { @rewrite_diary() }
  @clear_what_is_closed()
  @survey_floor()
}

spec fn avoids(floor: Floor, before: Schedule, after: Schedule) -> Bool {
  every id, batch in before.batches {
    if needs_closed(floor, batch) returns is_affected {
      after.batches.get(id)
        == (if is_affected and not before.is_firm(batch) { none } else { some(batch) })
    }
  }
}

// The schedule only releases the bookings that aren't firm, and those are planned again.
fn Bakery.avoid_what_is_closed(edit self) {
  claim avoids(old @floor, old @schedule, @schedule)

  affected = @schedule.batches.filter((_, batch) => needs_closed(@floor, batch))
  for id, _ in affected {
    invariant every it, batch in old @schedule.batches {
      spec is_released = affected.has(it) and not _rest.has(it) and not old @schedule.is_firm(batch)
      @schedule.batches.get(it) == (if is_released { none } else { some(batch) })
    }

    @schedule.release(id)
  }
}

fn needs_closed(floor: Floor, batch: Batch) -> Bool {
  batch.steps.any(
    step => floor.stations.get(step.station)?.is_closed == true or floor.is_blocked(step.route)
  )
}

fn Bakery.clear_what_is_closed(edit self) {
  for id in @floor.stations.keys() {
    if @floor.station(id).is_closed and @diary.next_stay(id, @now()) is none {
      @floor.remove_station(id)
    }
  }

  // A door stays for as long as its station, which may yet be opened again.
  for cell in 0..@floor.tiles.size {
    if @floor.tiles[cell].is_closed
        and @floor.tiles[cell].station is none
        and not @diary.is_belt_booked(cell, @now())
        and not @floor.is_door(cell) {
      @floor.clear(cell)
    }
  }

  for link in @spent_links() { @floor.unlink(link) }
  @traffic.forget_what_has_gone(@floor)
}

// The closed links that no tray has still to ride. The diary can't tell, since it only knows cells.
fn Bakery.spent_links(self) -> List<Link> {
  closed = @floor.closed_links()
  if closed.is_empty() { return [] }
  var booked = Set<Link>()
  for _, batch in @schedule.batches {
    for step in batch.steps {
      for i in max(@now() - trays_per_batch - step.departure(), 0)..step.route.size - 1 {
        (from, to) = (step.route[i], step.route[i + 1])
        if @floor.is_link_closed(from, to) { booked.add(Link { from, to }) }
      }
    }
  }

  closed.filter(link => not booked.has(link))
}
