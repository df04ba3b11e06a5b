// Booking the planner's batches, for standing orders and for rush orders.
part of bakery

const bookings_per_tick = 2

// The diary is written afresh this often, to drop what's past.
const diary_life = 30 * clock.minute

// A booking counts as recent for this long.
const recent_ticks = 24

pub data RecentBooking { id: Int, time: Int }

// The ovens take turns, one to a tick, so that no frame has much planning to do.
fn Bakery.fill_next_oven(edit self) {
  claim every it: Recipe { @tonight(it).waiting <= old @tonight(it).waiting }

  // No journey can be found then, and searching for one all night would hold up the forecast.
  if @survey.bakeable.is_empty() { return }
  open = @floor.open_stations(:bake).filter(id => not @survey.has_loose_door(@floor.station(id)))
  if open.is_empty() { return }
  oven = open[@now() % open.size]
  for _ in 0..bookings_per_tick {
    batch = ovens.propose(@schedule, @floor, @diary, oven) else return
    id = @schedule.book(batch) catch refusal {
      panic("the planner's batch was refused: {refusal.name}")
    }

    @diary.add(batch)
    @recent_bookings.push(RecentBooking { id, time: @now() })
  }
}

// `moved` is how many unmixed batches went back to waiting to make way for it.
pub data Rush { id: Int, moved: Int }

// It's none, and nothing is ordered, if no whole journey can be booked.
pub fn Bakery.rush(edit self, recipe: Recipe) -> Rush? {
  claim if result is none { identical(self, old self) }
  claim @now() == old @now() and @demand_percent == old @demand_percent
  claim every it: Recipe {
    is_rebooked(
      @tonight(it),
      old @tonight(it),
      if result is not none and it == recipe { 1 } else { 0 },
    )
  }

  // It's booked as what was asked for, to reach an oven within two and a half hours, and it moves
  // only what's in its way.
  claim if result is some(order) {
    @schedule.batches.get(order.id) is some(batch)
      and batch.recipe == recipe
      and batch.is_rush
      and 2 * (batch.step(:bake).from - @now()) <= 5 * clock.hour
      and every id, other in old @schedule.batches {
        if can_coexist(batch, other) { @schedule.batches.get(id) == other }
      }
  }

  if not @survey.bakeable.has(recipe) { return none }
  batch = try ovens.propose_rush(@schedule, @floor, recipe)
  booked_before = @schedule.batches.size
  id = @schedule.rush(batch) catch refusal { panic("a rush order was refused: {refusal.name}") }
  @rewrite_diary()
  Rush { id, moved: booked_before + 1 - @schedule.batches.size }
}

fn Bakery.rewrite_diary(edit self) {
  @diary = Diary()
  for _, batch in @schedule.batches { @diary.add(batch) }
}
