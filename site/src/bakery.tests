import ./floor/grid
import ./rules/recipes { Stage }

// The schedule knows nothing of the floor, so this checks that each journey can really be ridden.
fn Bakery.expect_journeys_on_belts(self) {
  for _, batch in @schedule.batches {
    for stage in Stage.all {
      step = batch.step(stage)
      if step.cleared() <= @now() { continue }
      station = @floor.station(step.station)
      expect station.stage == stage and 0 <= step.slot < station.shape().slots
      previous = batch.step(stage.previous() else continue)
      expect step.route.last() == station.inlet()
      if previous.cleared() > @now() {
        expect step.route.first() == @floor.station(previous.station).outlet()
      }

      for i in 1..step.route.size {
        if step.departure() + i + recipes.trays_per_batch <= @now() { continue }
        (from, to) = (step.route[i - 1], step.route[i])
        direction = grid.direction_between(from, to) else panic("a route has a gap")
        expect @floor.tiles[to].is_belt() and (@floor.tiles[from].exits & direction.bit) != 0
      }
    }
  }
}

fn Bakery.total(self, count: fn(Tally) -> Int) -> Int {
  Recipe.all.sum(recipe => count(@tonight(recipe)))
}

test "a night's batches ride real belts, and nearly all of its orders are in the vans by dawn" {
  set_time_limit(120s)
  var bakery = Bakery()
  for hour in 1..=9 {
    bakery.run_until(hour * clock.hour)
    bakery.expect_journeys_on_belts()
  }

  ordered = bakery.total(it => it.ordered)
  expect bakery.schedule.batches.size == 0
  expect bakery.total(it => it.delivered + it.missed) == ordered
  expect ordered * 85 / 100 < bakery.total(it => it.delivered) < ordered
}

test "different recipes of one heat share an oven, and every heat is in use" {
  var bakery = Bakery()
  bakery.run_until(3 * clock.hour)
  baking = bakery.schedule.batches.values().filter(it => it.step(:bake).holds(0, bakery.now()))
  expect baking.any(
    a => baking.any(b => a.step(:bake).station == b.step(:bake).station and a.recipe != b.recipe)
  )
  expect recipes.Heat.all.all(heat => baking.any(batch => batch.recipe.heat == heat))
}

test "the work is spread over every rising room and every spiral" {
  var bakery = Bakery()
  bakery.run_until(3 * clock.hour)
  stage = each(Stage.rise, Stage.cool)
  for id in bakery.floor.open_stations(stage) {
    expect bakery.schedule.batches.any((_, batch) => batch.step(stage).station == id)
  }
}

test "an oven has reached the recipe's heat whenever a tray is in it" {
  set_time_limit(120s)
  var bakery = Bakery()
  for _ in 0..6 * clock.hour {
    bakery.tick()
    for _, batch in bakery.schedule.batches {
      bake = batch.step(:bake)
      if bake.from <= bakery.now() < bake.cleared() {
        expect bakery.celsius(bake.station) == batch.recipe.heat.celsius
      }
    }
  }
}

test "all that's delivered leaves in a van, and no van is overloaded" {
  set_time_limit(120s)
  var bakery = Bakery(), carried = List<Recipe>()
  for _ in 0..10 * clock.hour {
    bakery.tick()
    for departure in bakery.yard.leaving.filter(it => it.time == bakery.now()) {
      expect 1 <= departure.van.load.size <= yard.batches_per_van
      carried.extend(departure.van.load)
    }
  }

  for recipe in Recipe.all {
    expect 0 < carried.count(it => it == recipe) == bakery.tonight(recipe).delivered
  }
}

test "a flood of rush orders moves only unmixed batches, and all that was mixed is delivered" {
  set_time_limit(120s)
  var bakery = Bakery(), moved = 0
  bakery.run_until(3 * clock.hour)
  mixed = bakery.schedule.batches.filter((_, batch) => batch.start() <= bakery.now())
  for i in 0..30 {
    order = bakery.rush(Recipe.all[i % 6]) else panic("a rush order was refused")
    moved += order.moved
  }

  expect moved > 30
  bakery.expect_journeys_on_belts()
  for _ in 0..3 * clock.hour {
    for id, batch in mixed {
      expect bakery.schedule.batches.get(id)
        == (if bakery.now() < batch.finish() { some(batch) } else { none })
    }

    bakery.tick()
  }
}

test "a rush order is baked before the standing orders that were booked last" {
  var bakery = Bakery()
  bakery.run_until(3 * clock.hour)
  last = bakery.schedule.batches.values()
    .filter(it => it.recipe == :milk_bun)
    .map(it => it.finish())
    .max()
  order = bakery.rush(:milk_bun) else panic("refused")
  expect (bakery.schedule.batches.get(order.id)?.finish() else 9999) + 30 * clock.minute
    < (last else 0)
}

test "a rush order that's taken just before dusk is one of the next night's" {
  set_time_limit(120s)
  var bakery = Bakery { ..Bakery(), demand_percent: 0 }
  bakery.run_until(clock.day - 10)
  expect bakery.is_resting()
  _ = bakery.rush(:croissant)
  expect not bakery.is_resting()
  bakery.run_until(clock.day + 10 * clock.hour)
  tally = bakery.tonight(:croissant)
  expect tally.ordered == tally.delivered + tally.missed
}

test "orders grow only after a night on which none was missed" {
  set_time_limit(120s)
  (percent, next) = each((20, 30), (150, 150))
  var bakery = Bakery { ..Bakery(), demand_percent: percent }
  bakery.run_until(clock.day)
  expect bakery.demand_percent == next
  expect bakery.total(it => it.delivered + it.missed) == 0
}
