// What holds of the bakery as a whole. Each of its parts has its own tests, in bakery/, and they
// share the helpers that are here.
import random
import ./bakeries { midnight_bakery }
import ./drawing/steam
import ./drawing/trays
import ./floor/grid
import ./rules/recipes { Stage }

test "a night's batches ride real belts, and nearly all of its orders are in the vans by dawn" {
  set_time_limit(120s)
  var bakery = Bakery()
  for hour in 1..=9 {
    bakery.run_until(hour * clock.hour)
    bakery.expect_journeys_on_belts()
  }

  ordered = bakery.total(it => it.ordered)
  expect bakery.schedule.batches.size == 0
  expect bakery.total(it => it.delivered + it.missed) == ordered
  expect ordered * 85 / 100 < bakery.total(it => it.delivered) < ordered
}

test "an oven has reached the recipe's heat whenever a tray is in it" {
  set_time_limit(120s)
  var bakery = Bakery()
  for _ in 0..6 * clock.hour {
    bakery.tick()
    bakery.expect_ovens_at_heat()
  }
}

test "all that's delivered leaves in a van, and no van is overloaded" {
  set_time_limit(120s)
  var bakery = Bakery(), carried = List<Recipe>()
  for _ in 0..16 * clock.hour {
    // The last of these rush orders are baked by day, long after the other vans have gone.
    if bakery.now() % (2 * clock.hour) == 0 and bakery.now() <= 12 * clock.hour {
      expect bakery.rush(Recipe.all[bakery.now() / (2 * clock.hour) % 6]) is not none
    }

    bakery.tick()
    for departure in bakery.yard.leaving.filter(it => it.time == bakery.now()) {
      expect 1 <= departure.van.load.size <= 8
      carried.extend(departure.van.load)
    }
  }

  for recipe in Recipe.all {
    expect 0 < carried.count(it => it == recipe) == bakery.tonight(recipe).delivered
  }
}

test "whatever is done to the floor, mixed dough keeps its journey and its belts" {
  set_time_limit(300s)
  seed = each(0..12)
  var rng = random.new(seed), bakery = midnight_bakery()

  // The last few go through dawn, or through dusk.
  if seed >= 8 {
    bakery.run_until((if seed < 10 { clock.night_length } else { clock.day }) - clock.hour)
  }

  for _ in 0..80 {
    firm = bakery.schedule.batches.filter((_, batch) => bakery.schedule.is_firm(batch))
    bakery.meddle(edit rng)
    expect firm.all(
      (id, it) => it.finish() <= bakery.now() or bakery.schedule.batches.get(id) == it
    )
    bakery.expect_sound_floor()
  }
}

// ## Questions

fn Bakery.total(self, count: fn(Tally) -> Int) -> Int {
  Recipe.all.sum(recipe => count(@tonight(recipe)))
}

fn Bakery.has_booking_at(self, oven: Int) -> Bool {
  @schedule.batches.any((_, batch) => batch.step(:bake).station == oven)
}

// Whether a journey uses a station, a cell or a link that's taped off.
fn Bakery.crosses_tape(self, batch: Batch) -> Bool {
  batch.steps.any(step => @floor.stations.get(step.station)?.is_closed == true)
    or batch.steps.flat_map(step => step.route).any(cell => @floor.tiles[cell].is_closed)
    or batch.steps.any(step => links_of(step).any(it => @floor.is_link_closed(it.from, it.to)))
}

fn links_of(step: Step) -> List<Link> {
  List.filled_by(max(step.route.size - 1, 0), i => Link {
    from: step.route[i],
    to: step.route[i + 1],
  })
}

// ## Checks

// The schedule knows nothing of the floor, so this checks that each journey can really be ridden.
fn Bakery.expect_journeys_on_belts(self) {
  for _, batch in @schedule.batches {
    for stage in Stage.all {
      step = batch.step(stage)
      if step.cleared() <= @now() { continue }
      station = @floor.station(step.station)
      expect station.stage == stage and 0 <= step.slot < station.shape().slots
      previous = batch.step(stage.previous() else continue)
      expect step.route.last() == station.inlet()
      if previous.cleared() > @now() {
        expect step.route.first() == @floor.station(previous.station).outlet()
      }

      for i in 1..step.route.size {
        if step.departure() + i + recipes.trays_per_batch <= @now() { continue }
        (from, to) = (step.route[i - 1], step.route[i])
        direction = grid.direction_between(from, to) else panic("a route has a gap")
        expect @floor.tiles[to].is_belt() and (@floor.tiles[from].exits & direction.bit) != 0
      }
    }
  }
}

fn Bakery.expect_ovens_at_heat(self) {
  for _, batch in @schedule.batches {
    bake = batch.step(:bake)
    if bake.from <= @now() < bake.cleared() {
      expect @celsius(bake.station) == batch.recipe.heat.celsius
    }
  }
}

// Each tray is on a belt or in a station that's still there.
fn Bakery.expect_trays_supported(self) {
  for _, batch in @schedule.batches {
    if batch.start() > @now() { continue }
    for step in batch.steps {
      for tray in 0..recipes.trays_per_batch {
        if step.cell_under(tray, @now()) is some(cell) { expect @floor.tiles[cell].is_belt() }
        if step.holds(tray, @now()) { expect @floor.stations.has(step.station) }
      }
    }
  }
}

// Expects that a removal has sent back the unmixed standing orders that needed it, and no others.
fn Bakery.expect_released(self, before: Schedule, is_affected: fn(Batch) -> Bool) {
  kept = before.batches.filter((_, batch) => before.is_firm(batch) or not is_affected(batch))
  expect @schedule.batches == kept and kept.size < before.batches.size
}

fn Bakery.expect_no_bookings_on_tape(self, from_id: Int) {
  for id in from_id..@schedule.next_id {
    if @schedule.batches.get(id) is some(batch) { expect not @crosses_tape(batch) }
  }
}

// Whatever is taped off is only still there because a firm booking has yet to pass it.
fn Bakery.expect_tape_is_needed(self) {
  var stations = Set<Int>(), cells = Set<Int>(), links = Set<Link>()
  for _, batch in @schedule.batches {
    if not @schedule.is_firm(batch) {
      expect not @crosses_tape(batch)
      continue
    }

    for step in batch.steps {
      if step.cleared() > @now() { stations.add(step.station) }
      for i, cell in step.route {
        if step.departure() + i + recipes.trays_per_batch >= @now() { cells.add(cell) }
      }

      for i, link in links_of(step) {
        if step.departure() + i + recipes.trays_per_batch >= @now() { links.add(link) }
      }
    }
  }

  // An undo tapes off a station's doors too, and they stay for as long as it does.
  for id in stations {
    for door in @floor.station(id).doors() {
      if @floor.tiles[door].closed_sides != 0 { cells.add(door) }
    }
  }

  expect @floor.closed_links().all(link => links.has(link))
  for cell, tile in @floor.tiles {
    if not tile.is_closed { continue }
    expect if tile.station is some(id) { stations.has(id) } else { cells.has(cell) }
  }
}

// All that has to hold after any change to the floor.
fn Bakery.expect_sound_floor(self) {
  @expect_journeys_on_belts()
  @expect_tape_is_needed()

  // They're in no particular order, since a station that goes changes that of the rest.
  expect Set.of(@survey.loose_doors) == Set.of(connections.loose_doors(@floor))
  expect @survey.bakeable == connections.bakeable_recipes(@floor)

  // These would panic if a tray were in a station that had been removed.
  _ = trays.trays_of(self, F64(@now()) + 0.5)
  _ = steam.puffs_of(self, F64(@now()) + 0.5)
}

// Runs on, and looks at every tick.
fn Bakery.watch(edit self, ticks: Int) {
  for _ in 0..ticks {
    first_new = @schedule.next_id
    @tick()
    @expect_no_bookings_on_tape(first_new)
    @expect_trays_supported()
    @expect_ovens_at_heat()
  }
}

// ## Changes at random

// Most of the floor is taken, so it may need many tries.
fn Bakery.build_anywhere(edit self, edit rng: random.Rng) {
  stage = Stage.all[rng.below(4)]
  for _ in 0..200 {
    station = Station.centered(stage, rng.below(grid.width), rng.below(grid.height))
    if @floor.has_room_for(station) and @build(station) is not none { return }
  }
}

// Does one thing that a person might, anywhere on the floor.
fn Bakery.meddle(edit self, edit rng: random.Rng) {
  stroke = grid.path_between(rng.below(grid.cell_count), rng.below(grid.cell_count))
  id = @floor.stations.keys()[rng.below(@floor.stations.size)]
  match rng.below(10) {
    0 | 1 => @lay_belt(stroke)
    2 => @close_belts(stroke[..min(stroke.size, 12)])
    3 => @build_anywhere(edit rng)
    4 => @set_closed(id, not @floor.station(id).is_closed)
    5 => if @rush(Recipe.all[rng.below(6)]) is some(order) { @expect_no_bookings_on_tape(order.id) }
    else => @watch(rng.below(40))
  }
}
