import ./samples { in_shared_oven, sample }

fn booked(batch: Batch) -> Schedule {
  var schedule = Schedule()
  schedule.order(batch.recipe, 1)
  _ = schedule.book(batch)
  schedule
}

fn Schedule.run_until(edit self, time: Int) {
  while @now < time { @tick() }
}

test "a batch is delivered when its last tray reaches the van" {
  // The stays take 12 + 72 + 45 + 60 + 3 ticks, the rides 12, and the last tray is 6 behind.
  var schedule = booked(sample(:milk_bun, 10))
  schedule.run_until(219)
  expect schedule.tally(:milk_bun) == Tally { ordered: 1 }
  schedule.tick()
  expect schedule.tally(:milk_bun) == Tally { ordered: 1, delivered: 1 }
  expect schedule.batches.size == 0
}

test "a booking is refused unless it's wanted, in the future, whole and clear of the others" {
  var schedule = booked(in_shared_oven(:milk_bun, 500, 0))
  expect schedule.book(sample(:baguette, 10, line: 1)) fails Refusal.not_ordered
  schedule.order(:baguette, 1)
  expect schedule.book(sample(:baguette, 0, line: 1)) fails Refusal.too_late
  expect schedule.book(in_shared_oven(:baguette, 500, 1)) fails Refusal.clashes

  var burnt = sample(:baguette, 10, line: 1)
  burnt.steps[2].to += 30
  expect schedule.book(burnt) fails Refusal.breaks_recipe
}

// Takes a batch's ride to a stage along other cells, and moves its later steps to suit.
fn rerouted(take batch: Batch, stage: Int, route: [Int]) -> Batch {
  delay = route.size - batch.steps[stage].route.size
  batch.steps[stage].route = route.list()
  for edit step in batch.steps[stage..] {
    step.from += delay
    step.to += delay
  }

  batch
}

test "a route is refused if it's empty, or if the train would run into its own tail" {
  routes: List<List<Int>> = [[], [1, 1], [1, 2, 3, 4, 1], [9, 1, 2, 3, 4, 5, 1, 8]]
  batch = rerouted(sample(:swirl, 10), each(1..5), routes[each(0..4)])
  var schedule = Schedule()
  schedule.order(:swirl, 1)
  expect schedule.book(batch) fails Refusal.bad_route
  expect schedule.rush(batch) fails Refusal.bad_route
}

test "a route may be a single cell, or cross itself just behind its sixth tray" {
  routes: List<List<Int>> = [[1], [1, 2, 3, 4, 5, 6, 1]]
  batch = rerouted(sample(:swirl, 10), each(1..5), routes[each(0..2)])
  expect booked(batch).batches.values() == [batch]
}

test "a rush order takes the oven from dough that's about to be mixed, but not a tick later" {
  loaves = in_shared_oven(:sourdough, 500, 0)
  buns = Batch { ..in_shared_oven(:milk_bun, 500, 1), is_rush: true }
  var schedule = booked(loaves)
  schedule.run_until(loaves.start() - 1)

  var sooner = copy schedule
  _ = sooner.rush(buns)
  expect sooner.batches.values() == [buns]
  expect sooner.tally(:sourdough) == Tally { ordered: 1, waiting: 1 }

  schedule.tick()
  expect schedule.rush(buns) fails Refusal.clashes
  expect schedule.batches.values() == [loaves]
  expect schedule.tally(:milk_bun) == Tally {}
}

test "one rush order can't push out another" {
  var schedule = Schedule()
  _ = schedule.rush(Batch { ..sample(:swirl, 50), is_rush: true })
  expect schedule.rush(Batch { ..sample(:swirl, 51), is_rush: true }) fails Refusal.clashes
}

test "giving up counts the waiting orders as missed, and leaves the booked ones" {
  var schedule = booked(sample(:swirl, 10))
  schedule.order(:swirl, 2)
  schedule.give_up(:swirl)
  expect schedule.tally(:swirl) == Tally { ordered: 3, missed: 2 }
  expect schedule.batches.size == 1
}
