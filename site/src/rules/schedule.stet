// The book of every batch that's planned or on its way. Other modules can only change it through
// these methods, so its rules hold whatever the planner proposes.
import ./batch { Batch, can_coexist, coexisting_is_mutual }
import ./recipes { Recipe }

pub type Refusal = not_ordered | too_late | breaks_recipe | bad_route | clashes

// These count the batches of one recipe. `waiting` ones have no booking yet, and `missed` ones were
// given up before they had one.
pub data Tally { ordered: Int = 0, waiting: Int = 0, delivered: Int = 0, missed: Int = 0 }

pub type Schedule {
  pub readonly now: Size = 0,
  pub readonly batches: Map<Int, Batch> = Map(),
  pub readonly next_id: Int = 0,
  tallies: [Tally; 6] = [Tally {}; 6],
}
  // Every step of every batch is booked within its recipe's limits.
  claim every _, batch in @batches { batch.keeps_recipe() }
  // Every batch has a belt to each station, and its own trays never meet there.
  claim every _, batch in @batches { batch.can_be_ridden() }
  // No two batches need the same slot or the same bit of belt at once, or two heats of one oven.
  claim every i, a in @batches {
    every j, b in @batches { i == j or can_coexist(a, b) }
  }
  // All that was ever ordered of a recipe is waiting, booked, delivered or missed.
  claim every recipe: Recipe {
    is_balanced(@tallies[Int(recipe)], count_of(@batches, recipe))
  }
  claim every id, _ in @batches { id < @next_id }
  claim every _, batch in @batches { batch.finish() > @now }
  // These bind any method that's added later, too.
  claim every method { spares_firm_batches(old self, self) }
  claim every method { mixes_only_what_was_booked(old self, self) }
  // A firm batch may only go once the clock has passed its finish, so only a tick can end one.
  claim every method except [tick] { @now == old @now }

// Dough that's mixed, and any rush order, keeps every booking until its last tray is in the van.
pub spec fn spares_firm_batches(before: Schedule, after: Schedule) -> Bool {
  before.now <= after.now and every id, batch in before.batches {
    if (batch.start() <= before.now or batch.is_rush) and batch.finish() > after.now {
      after.batches.get(id) == batch
    }
  }
}

// No batch is booked, or has its bookings changed, unless its mixing is still to come.
pub spec fn mixes_only_what_was_booked(before: Schedule, after: Schedule) -> Bool {
  every id, batch in after.batches {
    batch.start() > before.now or before.batches.get(id) == batch
  }
}

pub spec fn is_balanced(tally: Tally, booked: Int) -> Bool {
  tally.ordered == tally.waiting + booked + tally.delivered + tally.missed
    and tally.waiting >= 0
    and tally.delivered >= 0
    and tally.missed >= 0
}

pub spec fn count_of(batches: Map<Int, Batch>, recipe: Recipe) -> Int {
  batches.values().count(batch => batch.recipe == recipe)
}

spec fn is_bookable(batch: Batch, now: Int) -> Bool {
  batch.start() > now and batch.keeps_recipe() and batch.can_be_ridden()
}

// Whether only what's waiting or booked has changed, apart from `added` new orders.
pub spec fn is_rebooked(after: Tally, before: Tally, added: Int) -> Bool {
  after.ordered == before.ordered + added
    and after.delivered == before.delivered
    and after.missed == before.missed
}

pub fn Schedule.new(now: Size = 0) -> Schedule { Schedule { now } }

pub fn Schedule.tally(self, recipe: Recipe) -> Tally { @tallies[Int(recipe)] }

// A booking is firm once its dough is in the mixer, or from the start if it's a rush order's.
pub fn Schedule.is_firm(self, batch: Batch) -> Bool { batch.is_rush or batch.start() <= @now }

pub fn Schedule.order(edit self, recipe: Recipe, count: Size) {
  claim every it: Recipe {
    is_rebooked(@tally(it), old @tally(it), if it == recipe { count } else { 0 })
  }

  claim identical(@batches, old @batches)

  @tallies[Int(recipe)].ordered += count
  @tallies[Int(recipe)].waiting += count
}

// Books a batch for an order that's waiting, and returns its id.
pub fn Schedule.book(edit self, batch: Batch) -> Int {
  spec has_room = every _, other in old @batches { can_coexist(batch, other) }
  spec is_wanted = old @tally(batch.recipe).waiting > 0
  claim succeeds == (is_wanted and is_bookable(batch, old @now) and has_room)
  claim if fails { identical(self, old self) } else { @batches.get(result) == batch }
  claim every id, other in old @batches { @batches.get(id) == other }
  claim every it: Recipe { is_rebooked(@tally(it), old @tally(it), 0) }

  if @tally(batch.recipe).waiting == 0 { fail Refusal.not_ordered }
  @check(batch)
  if @batches.any((_, other) => not can_coexist(batch, other)) { fail Refusal.clashes }
  prove every _, other in @batches { can_coexist(other, batch) } by {
    coexisting_is_mutual(batch, other)
  }

  @tallies[Int(batch.recipe)].waiting -= 1
  @batches[@next_id] = batch
  @next_id += 1
  @next_id - 1
}

fn Schedule.check(self, batch: Batch) {
  if batch.start() <= @now { fail Refusal.too_late }
  if not batch.keeps_recipe() { fail Refusal.breaks_recipe }
  if not batch.can_be_ridden() { fail Refusal.bad_route }
}

// Takes a new order and books it at once. Any batch in its way goes back to waiting, unless that
// one is firm, and then the rush order is refused.
pub fn Schedule.rush(edit self, batch: Batch) -> Int {
  spec has_room = every _, other in old @batches {
    not old @is_firm(other) or can_coexist(batch, other)
  }

  claim succeeds == (is_bookable(batch, old @now) and has_room)
  claim if fails { identical(self, old self) } else { @batches.get(result) == batch }

  claim every it: Recipe {
    is_rebooked(@tally(it), old @tally(it), if succeeds and it == batch.recipe { 1 } else { 0 })
  }

  claim every id, other in @batches { other == batch or (old @batches).get(id) == other }

  // It moves nothing that isn't in its way.
  claim every id, other in old @batches {
    if can_coexist(batch, other) { @batches.get(id) == other }
  }

  @check(batch)
  if @batches.any((_, other) => @is_firm(other) and not can_coexist(batch, other)) {
    fail Refusal.clashes
  }

  for recipe in Recipe.all {
    @tallies[Int(recipe)].waiting += @batches.count(
      (_, other) => other.recipe == recipe and not can_coexist(batch, other)
    )
  }

  @batches.retain((_, other) => can_coexist(batch, other))
  @order(batch.recipe, 1)
  @book(batch)
}

// Sends a batch back to wait for a new booking. One that's firm stays as it is.
pub fn Schedule.release(edit self, id: Int) {
  claim every it: Recipe { is_rebooked(@tally(it), old @tally(it), 0) }
  claim every other_id, other in old @batches {
    @batches.get(other_id)
      == (if other_id == id and not old @is_firm(other) { none } else { some(other) })
  }

  batch = @batches.get(id) else return
  if @is_firm(batch) { return }
  @tallies[Int(batch.recipe)].waiting += 1
  _ = @batches.swap_remove(id)
}

// Gives up on the orders of a recipe that have no booking.
pub fn Schedule.give_up(edit self, recipe: Recipe) {
  claim @tally(recipe).missed == old @tally(recipe).missed + old @tally(recipe).waiting
  claim @tally(recipe).waiting == 0 and @tally(recipe).ordered == old @tally(recipe).ordered
  claim every it: Recipe { it == recipe or @tally(it) == old @tally(it) }
  claim identical(@batches, old @batches)

  @tallies[Int(recipe)].missed += @tally(recipe).waiting
  @tallies[Int(recipe)].waiting = 0
}

// Moves on by a tick. A batch is delivered once its last tray is in the van.
pub fn Schedule.tick(edit self) {
  claim @now == old @now + 1
  claim every it: Recipe {
    @tally(it) == Tally { ..old @tally(it), delivered: @tally(it).delivered }
  }

  claim every id, batch in old @batches {
    @batches.get(id) == (if batch.finish() <= @now { none } else { some(batch) })
  }

  // Each batch that leaves the book is counted as delivered, and no other is.
  claim every it: Recipe {
    @tally(it).delivered
      == old @tally(it).delivered
        + (old @batches).values().count(batch => batch.recipe == it and batch.finish() <= @now)
  }

  @now += 1
  for recipe in Recipe.all {
    @tallies[Int(recipe)].delivered += @batches.count(
      (_, batch) => batch.recipe == recipe and batch.finish() <= @now
    )
  }

  @batches.retain((_, batch) => batch.finish() > @now)
}
