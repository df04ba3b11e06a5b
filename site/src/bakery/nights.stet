// The orders that come in through a night, and how each night is settled at dawn and begun at dusk.
part of bakery

// After a night on which nothing was missed, orders grow by this many percent of the usual amount.
const growth = 10

// `index` counts from 0. The greater of two is the later, or else the one with the larger orders.
pub data Night { index: Size = 0, demand_percent: Size = 100 }
pub Night is Ordered
pub Night is Json

// The schedule's tally, but since dusk.
pub fn Bakery.tonight(self, recipe: Recipe) -> Tally {
  claim is_balanced(result, count_of(@schedule.batches, recipe))

  (total, before) = (@schedule.tally(recipe), @tallies_at_dusk[Int(recipe)])
  Tally {
    ordered: total.ordered - before.ordered,
    waiting: total.waiting,
    delivered: total.delivered - before.delivered,
    missed: total.missed - before.missed,
  }
}

// From a little after dawn until dusk, unless there's a rush order to bake.
pub fn Bakery.is_resting(self) -> Bool {
  @now() > clock.dawn_of(@now()) + 15 * clock.minute and @schedule.batches.size == 0
}

// The first night whose dawn hasn't come, which is tomorrow's from 06:00 on.
pub fn Bakery.unsettled_night(self) -> Night {
  index = clock.night_of(@now())
  if @now() < clock.dawn_of(@now()) { return Night { index, demand_percent: @demand_percent } }
  Night { index: index + 1, demand_percent: @tomorrows_demand() }
}

fn Bakery.tomorrows_demand(self) -> Size {
  is_none_missed = Recipe.all.all(recipe => @tonight(recipe).missed == 0)
  @demand_percent + (if is_none_missed { growth } else { 0 })
}

// The part of a tick that changes the count of orders, and the ovens' heat.
fn Bakery.move_clock(edit self) {
  claim @now() == old @now() + 1
  claim every it: Recipe { counts_a_tick(old self, self, it) }
  claim @demand_percent == next_demand(old self)
  claim settles_only_at_dawn(old self, self)
  claim if is_dawn(@now()) {
    every it: Recipe { @tonight(it).waiting == 0 }
  }

  @schedule.tick()
  @thermometers.follow(@schedule)
  if clock.since_dusk(@now()) == 0 { @begin_night() }
  if @now() == clock.dawn_of(@now()) { @end_night() }
  @take_orders()
}

fn Bakery.begin_night(edit self) {
  claim identical(@schedule, old @schedule)
  claim every it: Recipe { @tonight(it).delivered == 0 and @tonight(it).missed == 0 }
  claim @demand_percent == old @demand_percent + (if is_filled(old self) { 10 } else { 0 })

  @demand_percent = @tomorrows_demand()

  // A rush order that's still on its way counts as one of the new night's.
  for recipe in Recipe.all {
    Tally { delivered, missed, .. } = @schedule.tally(recipe)
    @tallies_at_dusk[Int(recipe)] = Tally { ordered: delivered + missed, delivered, missed }
  }
}

fn Bakery.end_night(edit self) {
  claim @now() == old @now() and @demand_percent == old @demand_percent
  claim every it: Recipe {
    spec was = old @tonight(it)
    @tonight(it).waiting == 0
      and @tonight(it).missed == was.missed + was.waiting
      and @tonight(it).ordered == was.ordered
      and @tonight(it).delivered == was.delivered
  }

  for recipe in Recipe.all { @schedule.give_up(recipe) }
}

fn Bakery.take_orders(edit self) {
  claim @now() == old @now() and @demand_percent == old @demand_percent
  claim every it: Recipe {
    spec added = demand.orders_at(@now(), it, @demand_percent)
    is_rebooked(@tonight(it), old @tonight(it), added)
      and @tonight(it).waiting == old @tonight(it).waiting + added
  }

  for recipe in Recipe.all {
    @schedule.order(recipe, demand.orders_at(@now(), recipe, @demand_percent))
  }
}

// ## What the claims say

// Whether `earlier` counts only orders that are over and done with, and which `total` has too.
spec fn is_settled(earlier: Tally, total: Tally) -> Bool {
  earlier.ordered == earlier.delivered + earlier.missed
    and 0 <= earlier.delivered <= total.delivered
    and 0 <= earlier.missed <= total.missed
}

// Whether the night's first orders are waiting, and nothing is booked, delivered or missed.
pub spec fn Bakery.has_only_first_orders(self) -> Bool {
  @schedule.batches.size == 0 and every it: Recipe {
    spec first = demand.orders_at(0, it, @demand_percent)
    @tonight(it) == Tally { ordered: first, waiting: first }
  }
}

spec fn is_dusk(time: Int) -> Bool { time % clock.day == 0 }

spec fn is_dawn(time: Int) -> Bool { time % clock.day == 9 * clock.hour }

// What a tick does to tonight's count of a recipe. A new night starts with the orders that are
// still unfinished, and with nothing else from the last.
spec fn counts_a_tick(before: Bakery, after: Bakery, recipe: Recipe) -> Bool {
  (was, now) = (before.tonight(recipe), after.tonight(recipe))
  new_orders = demand.orders_at(after.now(), recipe, after.demand_percent)
  finished = before.schedule.batches.values()
    .count(batch => batch.recipe == recipe and batch.finish() <= after.now())
  if is_dusk(after.now()) {
    now.ordered == was.ordered - was.delivered - finished - was.missed + new_orders
      and now.delivered == 0
      and now.missed == 0
  } else {
    now.ordered == was.ordered + new_orders
      and now.delivered == was.delivered + finished
      and now.missed == was.missed + (if is_dawn(after.now()) { was.waiting } else { 0 })
  }
}

// Orders grow only at dusk, and only after a night on which nothing was missed.
spec fn next_demand(before: Bakery) -> Int {
  before.demand_percent + (if is_dusk(before.now() + 1) and is_filled(before) { 10 } else { 0 })
}

// A dawn moves on by one night, whose orders are larger only if nothing was missed. No other tick
// changes the night that's to be played, so the dusk that follows doesn't grow its orders again.
spec fn settles_only_at_dawn(before: Bakery, after: Bakery) -> Bool {
  if not is_dawn(after.now()) { return keeps_its_night(before, after) }
  if before.unsettled_night() returns was and after.unsettled_night() returns now {
    now.index == was.index + 1
      and now.demand_percent == was.demand_percent + (if is_filled(after) { 10 } else { 0 })
  }
}

spec fn keeps_its_night(before: Bakery, after: Bakery) -> Bool {
  if before.unsettled_night() returns was and after.unsettled_night() returns now { now == was }
}

spec fn is_filled(bakery: Bakery) -> Bool {
  every it: Recipe { bakery.tonight(it).missed == 0 }
}
