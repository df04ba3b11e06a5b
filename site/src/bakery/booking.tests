import random
import ../bakeries { first_visit_bakery, midnight_bakery }
import ../floor/samples { random_floor }
import ../planning/journey { DeadEnds, Planner }
import ../rules/recipes { Stage }

// ## Standing orders

test "different recipes of one heat share an oven, and every heat is in use" {
  bakery = midnight_bakery()
  baking = bakery.schedule.batches.values().filter(it => it.step(:bake).holds(0, bakery.now()))
  expect baking.any(
    a => baking.any(b => a.step(:bake).station == b.step(:bake).station and a.recipe != b.recipe)
  )
  expect recipes.Heat.all.all(heat => baking.any(batch => batch.recipe.heat == heat))
}

test "the work is spread over every rising room and every spiral" {
  bakery = midnight_bakery()
  stage = each(Stage.rise, Stage.cool)
  for id in bakery.floor.open_stations(stage) {
    expect bakery.schedule.batches.any((_, batch) => batch.step(stage).station == id)
  }
}

// The planner once took most of a minute over this, searching for mixers that weren't there.
test "with one mixer left, the bakery goes on" {
  set_time_limit(60s)
  var bakery = midnight_bakery()
  for mixer in bakery.floor.open_stations(:mix)[1..] { bakery.set_closed(mixer, true) }
  bakery.run_until(5 * clock.hour)
  expect bakery.schedule.batches.count((_, batch) => batch.start() > 4 * clock.hour) > 10
  bakery.expect_journeys_on_belts()
}

// A checksum of every booking in the first night. From 23:45, every station of one kind is taped
// off for ten minutes, or else none is, since the docks can't be.
fn checksum_of_night(stage: Stage) -> Int {
  var bakery = Bakery(), sum = 0
  ids = bakery.floor.open_stations(stage)
  while bakery.now() < clock.night_length {
    if bakery.now() is 495 | 525 {
      for id in ids.filter(it => bakery.floor.stations.has(it)) {
        bakery.set_closed(id, bakery.now() == 495)
      }
    }

    first_new = bakery.schedule.next_id
    bakery.tick()
    for id in first_new..bakery.schedule.next_id {
      batch = bakery.schedule.batches.get(id) else panic("it has gone")
      for step in batch.steps {
        for number in step.route
            + [Int(batch.recipe), step.station, step.slot, step.from, step.to] {
          sum = (sum * 31 + number) % 1_000_000_007
        }
      }
    }
  }

  sum
}

// A change that isn't meant to affect the planner, such as one to the report, has to keep these
// sums.
test "every batch of a night is booked just as it always has been" {
  set_time_limit(120s)
  (stage, sum) =
    each((Stage.mix, 161_414_050), (Stage.cool, 254_636_650), (Stage.ship, 363_352_049))
  expect checksum_of_night(stage) == sum
}

// ## Rush orders

test "a flood of rush orders moves only unmixed batches, and all that was mixed is delivered" {
  set_time_limit(120s)
  var bakery = midnight_bakery(), moved = 0
  mixed = bakery.schedule.batches.filter((_, batch) => batch.start() <= bakery.now())
  for i in 0..30 {
    before = bakery.schedule.batches.keys()
    order = bakery.rush(Recipe.all[i % 6]) else panic("a rush order was refused")
    expect order.moved == before.count(id => not bakery.schedule.batches.has(id))
    moved += order.moved
  }

  expect moved > 30
  bakery.expect_journeys_on_belts()
  for _ in 0..3 * clock.hour {
    for id, batch in mixed {
      expect bakery.schedule.batches.get(id)
        == (if bakery.now() < batch.finish() { some(batch) } else { none })
    }

    bakery.tick()
  }
}

test "a rush order is baked before the standing orders that were booked last" {
  var bakery = midnight_bakery()
  last = bakery.schedule.batches.values()
    .filter(it => it.recipe == :milk_bun)
    .map(it => it.finish())
    .max()
  order = bakery.rush(:milk_bun) else panic("refused")
  expect (bakery.schedule.batches.get(order.id)?.finish() else 9999) + 30 * clock.minute
    < (last else 0)
}

test "a rush order goes to whichever oven could take it soonest" {
  bakery = midnight_bakery()
  (recipe, open) = (each(Recipe.sourdough, Recipe.swirl), bakery.floor.open_stations(:bake))
  times = open.filter_map(oven => {
    var floor = copy bakery.floor
    for other in open { floor.set_closed(other, other != oven) }
    ovens.propose_rush(bakery.schedule, floor, recipe)?.step(:bake).from
  })

  expect times.min() != times.max()
  expect ovens.propose_rush(bakery.schedule, bakery.floor, recipe)?.step(:bake).from == times.min()
}

// The slow way to place a rush order: every oven at every tick, with nothing remembered or skipped.
fn Bakery.soonest_bake(self, recipe: Recipe) -> Int? {
  var diary = Diary()
  for _, batch in @schedule.batches {
    if batch.is_rush or batch.start() <= @now() { diary.add(batch) }
  }

  planner = Planner { floor: @floor, diary, recipe, now: @now() }
  for from in @now()..=@now() + 150 * clock.minute {
    for oven in @floor.open_stations(:bake) {
      var dead_ends = DeadEnds()
      _ = planner.journey(oven, from, edit dead_ends) catch _ { continue }
      return from
    }
  }

  none
}

test "on the first floor, no rush order is refused while there's still a place for it" {
  set_time_limit(120s)
  var bakery = first_visit_bakery(), taken = 0
  while bakery.rush(Recipe.all[taken % 6]) is not none { taken += 1 }
  expect bakery.soonest_bake(Recipe.all[taken % 6]) == none
}

test "on any floor, a rush order gets the soonest place, and is refused only if there's none" {
  set_time_limit(300s)
  seed = each(0..5)
  var rng = random.new(seed), bakery = midnight_bakery()
  for _ in 0..10 { bakery.meddle(edit rng) }

  // Each kind of station in turn is made scarce, apart from the docks, which can't be closed.
  for id in bakery.floor.open_stations(Stage.all[seed])[2..] { bakery.set_closed(id, true) }
  for _ in 0..40 {
    recipe = Recipe.all[rng.below(6)]
    soonest = bakery.soonest_bake(recipe)
    if bakery.rush(recipe) is some(order) {
      expect bakery.schedule.batches.get(order.id)?.step(:bake).from == soonest
    } else {
      expect soonest is none
    }
  }
}

// A refusal blames other dough just when the recipe is bakeable, so this is what makes that true.
test "with nothing booked, the planner can place a rush order for just the bakeable recipes" {
  set_time_limit(300s)
  for seed in 0..150 {
    floor = random_floor(seed)
    empty = Schedule(now: seed * 97)
    placed = Recipe.all.filter(recipe => ovens.propose_rush(empty, floor, recipe) is not none)
    expect Bakery.at_dusk(floor, Night {}).survey.bakeable == placed
  }
}
