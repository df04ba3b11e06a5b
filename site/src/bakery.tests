import random
import ./bakeries { draw_belt, first_visit_bakery, join_cold_oven, midnight_bakery, station_at }
import ./drawing/steam
import ./drawing/trays
import ./floor/connections { LooseDoor }
import ./floor/grid { Direction }
import ./floor/layout { cell }
import ./floor/plan { plan_of }
import ./floor/samples { random_floor }
import ./ledger
import ./planning/journey { DeadEnds, Planner }
import ./rules/recipes { Stage }

// The schedule knows nothing of the floor, so this checks that each journey can really be ridden.
fn Bakery.expect_journeys_on_belts(self) {
  for _, batch in @schedule.batches {
    for stage in Stage.all {
      step = batch.step(stage)
      if step.cleared() <= @now() { continue }
      station = @floor.station(step.station)
      expect station.stage == stage and 0 <= step.slot < station.shape().slots
      previous = batch.step(stage.previous() else continue)
      expect step.route.last() == station.inlet()
      if previous.cleared() > @now() {
        expect step.route.first() == @floor.station(previous.station).outlet()
      }

      for i in 1..step.route.size {
        if step.departure() + i + recipes.trays_per_batch <= @now() { continue }
        (from, to) = (step.route[i - 1], step.route[i])
        direction = grid.direction_between(from, to) else panic("a route has a gap")
        expect @floor.tiles[to].is_belt() and (@floor.tiles[from].exits & direction.bit) != 0
      }
    }
  }
}

fn Bakery.expect_ovens_at_heat(self) {
  for _, batch in @schedule.batches {
    bake = batch.step(:bake)
    if bake.from <= @now() < bake.cleared() {
      expect @celsius(bake.station) == batch.recipe.heat.celsius
    }
  }
}

fn Bakery.total(self, count: fn(Tally) -> Int) -> Int {
  Recipe.all.sum(recipe => count(@tonight(recipe)))
}

test "a night's batches ride real belts, and nearly all of its orders are in the vans by dawn" {
  set_time_limit(120s)
  var bakery = Bakery()
  for hour in 1..=9 {
    bakery.run_until(hour * clock.hour)
    bakery.expect_journeys_on_belts()
  }

  ordered = bakery.total(it => it.ordered)
  expect bakery.schedule.batches.size == 0
  expect bakery.total(it => it.delivered + it.missed) == ordered
  expect ordered * 85 / 100 < bakery.total(it => it.delivered) < ordered
}

test "different recipes of one heat share an oven, and every heat is in use" {
  bakery = midnight_bakery()
  baking = bakery.schedule.batches.values().filter(it => it.step(:bake).holds(0, bakery.now()))
  expect baking.any(
    a => baking.any(b => a.step(:bake).station == b.step(:bake).station and a.recipe != b.recipe)
  )
  expect recipes.Heat.all.all(heat => baking.any(batch => batch.recipe.heat == heat))
}

test "the work is spread over every rising room and every spiral" {
  bakery = midnight_bakery()
  stage = each(Stage.rise, Stage.cool)
  for id in bakery.floor.open_stations(stage) {
    expect bakery.schedule.batches.any((_, batch) => batch.step(stage).station == id)
  }
}

test "an oven has reached the recipe's heat whenever a tray is in it" {
  set_time_limit(120s)
  var bakery = Bakery()
  for _ in 0..6 * clock.hour {
    bakery.tick()
    bakery.expect_ovens_at_heat()
  }
}

test "all that's delivered leaves in a van, and no van is overloaded" {
  set_time_limit(120s)
  var bakery = Bakery(), carried = List<Recipe>()
  for _ in 0..16 * clock.hour {
    // The last of these rush orders are baked by day, long after the other vans have gone.
    if bakery.now() % (2 * clock.hour) == 0 and bakery.now() <= 12 * clock.hour {
      expect bakery.rush(Recipe.all[bakery.now() / (2 * clock.hour) % 6]) is not none
    }

    bakery.tick()
    for departure in bakery.yard.leaving.filter(it => it.time == bakery.now()) {
      expect 1 <= departure.van.load.size <= 8
      carried.extend(departure.van.load)
    }
  }

  for recipe in Recipe.all {
    expect 0 < carried.count(it => it == recipe) == bakery.tonight(recipe).delivered
  }
}

test "a flood of rush orders moves only unmixed batches, and all that was mixed is delivered" {
  set_time_limit(120s)
  var bakery = midnight_bakery(), moved = 0
  mixed = bakery.schedule.batches.filter((_, batch) => batch.start() <= bakery.now())
  for i in 0..30 {
    before = bakery.schedule.batches.keys()
    order = bakery.rush(Recipe.all[i % 6]) else panic("a rush order was refused")
    expect order.moved == before.count(id => not bakery.schedule.batches.has(id))
    moved += order.moved
  }

  expect moved > 30
  bakery.expect_journeys_on_belts()
  for _ in 0..3 * clock.hour {
    for id, batch in mixed {
      expect bakery.schedule.batches.get(id)
        == (if bakery.now() < batch.finish() { some(batch) } else { none })
    }

    bakery.tick()
  }
}

test "a rush order is baked before the standing orders that were booked last" {
  var bakery = midnight_bakery()
  last = bakery.schedule.batches.values()
    .filter(it => it.recipe == :milk_bun)
    .map(it => it.finish())
    .max()
  order = bakery.rush(:milk_bun) else panic("refused")
  expect (bakery.schedule.batches.get(order.id)?.finish() else 9999) + 30 * clock.minute
    < (last else 0)
}

test "a rush order goes to whichever oven could take it soonest" {
  bakery = midnight_bakery()
  (recipe, open) = (each(Recipe.sourdough, Recipe.swirl), bakery.floor.open_stations(:bake))
  times = open.filter_map(oven => {
    var floor = copy bakery.floor
    for other in open { floor.set_closed(other, other != oven) }
    ovens.propose_rush(bakery.schedule, floor, recipe)?.step(:bake).from
  })

  expect times.min() != times.max()
  expect ovens.propose_rush(bakery.schedule, bakery.floor, recipe)?.step(:bake).from == times.min()
}

// The slow way to place a rush order: every oven at every tick, with nothing remembered or skipped.
fn Bakery.soonest_bake(self, recipe: Recipe) -> Int? {
  var diary = Diary()
  for _, batch in @schedule.batches {
    if batch.is_rush or batch.start() <= @now() { diary.add(batch) }
  }

  planner = Planner { floor: @floor, diary, recipe, now: @now() }
  for from in @now()..=@now() + 150 * clock.minute {
    for oven in @floor.open_stations(:bake) {
      var dead_ends = DeadEnds()
      _ = planner.journey(oven, from, edit dead_ends) catch _ { continue }
      return from
    }
  }

  none
}

test "on the first floor, no rush order is refused while there's still a place for it" {
  set_time_limit(120s)
  var bakery = first_visit_bakery(), taken = 0
  while bakery.rush(Recipe.all[taken % 6]) is not none { taken += 1 }
  expect bakery.soonest_bake(Recipe.all[taken % 6]) == none
}

test "a rush order that's taken just before dusk is one of the next night's" {
  set_time_limit(120s)
  var bakery = Bakery { ..Bakery(), demand_percent: 0 }
  bakery.run_until(clock.day - 10)
  expect bakery.is_resting()
  _ = bakery.rush(:croissant)
  expect not bakery.is_resting()
  bakery.run_until(clock.day)
  expect bakery.tonight(:croissant).ordered
    == 1 + demand.orders_at(0, :croissant, bakery.demand_percent)
  expect ledger.ledger_of(bakery).pieces(:dough) == 12
  bakery.run_until(clock.day + 10 * clock.hour)
  tally = bakery.tonight(:croissant)
  expect tally.ordered == tally.delivered + tally.missed
}

test "orders grow only after a night on which none was missed" {
  set_time_limit(120s)
  (percent, next) = each((20, 30), (150, 150))
  var bakery = Bakery { ..Bakery(), demand_percent: percent }
  bakery.run_until(clock.day)
  expect bakery.demand_percent == next
  expect bakery.total(it => it.delivered + it.missed) == 0
}

test "a later night opens at dusk, runs on real belts, and is settled at its own dawn" {
  set_time_limit(120s)
  (index, percent, next) = each((1, 20, 30), (3, 150, 150), (1_000_000, 50, 60))
  night = Night { index, demand_percent: percent }
  var bakery = Bakery.at_dusk(layout.first_floor(), night)
  expect clock.time_of_day(bakery.now()) == "21:00" and clock.night_of(bakery.now()) == index

  dusk = bakery.now()
  for hour in 1..=9 {
    bakery.run_until(dusk + hour * clock.hour - 1)
    bakery.expect_journeys_on_belts()
    bakery.expect_ovens_at_heat()
  }

  expect bakery.unsettled_night() == night
  tomorrow = Night { index: index + 1, demand_percent: next }
  for time in [clock.night_length, clock.day - 1, clock.day] {
    bakery.run_until(dusk + time)
    expect bakery.unsettled_night() == tomorrow
  }

  expect ledger.ledger_of(bakery).ordered
    == ledger.ledger_of(Bakery.at_dusk(bakery.floor, tomorrow)).ordered
}

// ## Changing the floor

test "the cold oven is booked within a few minutes of getting its belts" {
  var bakery = midnight_bakery()
  oven = station_at(bakery, 64, 26)
  expect not bakery.has_booking_at(oven)
  join_cold_oven(edit bakery)
  bakery.run_until(bakery.now() + 5 * clock.minute)
  expect bakery.has_booking_at(oven)
}

fn Bakery.has_booking_at(self, oven: Int) -> Bool {
  @schedule.batches.any((_, batch) => batch.step(:bake).station == oven)
}

test "an oven still gets work when a mixer that leads nowhere is built at its door" {
  var bakery = Bakery()
  oven = station_at(bakery, 64, 46)
  expect bakery.build(Station { stage: :mix, left: 55, top: 45 }) is not none
  bakery.run_until(10 * clock.minute)
  expect bakery.has_booking_at(oven)
}

// Whether a loaf could go from a mixer to a van by this oven, if it had the floor to itself.
fn can_bake(floor: Floor, oven: Int) -> Bool {
  planner = Planner { floor, diary: Diary(), recipe: :sourdough, now: 0 }
  var dead_ends = DeadEnds()
  _ = planner.journey(oven, 2 * clock.hour, edit dead_ends) catch _ { return false }
  true
}

test "whatever is built around them, the ovens that get work are just those that can bake" {
  set_time_limit(120s)
  var rng = random.new(each(0..20)), bakery = Bakery()
  first_ovens = bakery.floor.open_stations(:bake)
  for id in first_ovens {
    if rng.below(3) == 0 { bakery.set_closed(id, true) }
  }

  // Each neighbor is in line with an oven's doors, and shares one or is a cell short of that.
  for id in bakery.floor.open_stations(:bake) {
    (oven, gap) = (bakery.floor.station(id), 1 + rng.below(2))
    neighbor = Station.centered(Stage.all[rng.below(4)], 0, oven.door_row())
    for left in [oven.left - gap - neighbor.shape().width, oven.left + oven.shape().width + gap] {
      _ = bakery.build(Station { ..neighbor, left })
    }
  }

  bakery.run_until(10 * clock.minute)
  for id in bakery.floor.open_stations(:bake) {
    expect bakery.has_booking_at(id) == can_bake(bakery.floor, id)
  }
}

test "three more ovens by midnight are enough to fill the first night's orders" {
  set_time_limit(120s)
  var bakery = midnight_bakery()
  join_cold_oven(edit bakery)
  for y in [26, 46] { _ = bakery.build(Station.centered(:bake, 55, y)) }
  bakery.run_until(clock.night_length)
  expect bakery.total(it => it.missed) == 0
}

test "a closed oven bakes the dough that's mixed for it, takes no more, and then goes" {
  var bakery = midnight_bakery()
  oven = bakery.floor.open_stations(:bake)[0]
  mixed = bakery.schedule.batches.filter(
    (_, batch) => batch.step(:bake).station == oven and batch.start() <= bakery.now()
  )
  bakery.set_closed(oven, true)
  expect bakery.schedule.batches.filter((_, batch) => batch.step(:bake).station == oven) == mixed

  emptied = mixed.map((_, batch) => batch.step(:bake).cleared()).max() else panic("none is mixed")
  while bakery.now() < emptied - 1 {
    bakery.tick()
    bakery.expect_ovens_at_heat()
  }

  expect bakery.floor.stations.has(oven)
  bakery.tick()
  expect not bakery.floor.stations.has(oven) and bakery.floor.tiles[cell(43, 6)].is_bare()
}

// Whether a journey uses a station, a cell or a link that's taped off.
fn Bakery.crosses_tape(self, batch: Batch) -> Bool {
  batch.steps.any(step => @floor.stations.get(step.station)?.is_closed == true)
    or batch.steps.flat_map(step => step.route).any(cell => @floor.tiles[cell].is_closed)
    or batch.steps.any(step => links_of(step).any(it => @floor.is_link_closed(it.from, it.to)))
}

fn links_of(step: Step) -> List<Link> {
  List.filled_by(max(step.route.size - 1, 0), i => Link {
    from: step.route[i],
    to: step.route[i + 1],
  })
}

// Expects that a removal has sent back the unmixed standing orders that needed it, and no others.
fn Bakery.expect_released(self, before: Schedule, is_affected: fn(Batch) -> Bool) {
  kept = before.batches.filter((_, batch) => before.is_firm(batch) or not is_affected(batch))
  expect @schedule.batches == kept and kept.size < before.batches.size
}

test "closing a station moves just the unmixed batches that were to use it" {
  var bakery = midnight_bakery()
  (stage, before) = (Stage.all[each(0..4)], copy bakery.schedule)
  id = bakery.floor.open_stations(stage)[1]
  bakery.set_closed(id, true)
  bakery.expect_released(before, batch => batch.step(stage).station == id)
}

test "a closed belt carries the dough that's mixed for it, takes no more, and then goes" {
  var bakery = midnight_bakery()
  (cut, before) = (cell(37, 2), copy bakery.schedule)
  bakery.close_belts([cut])
  bakery.expect_released(before, batch => batch.step(:bake).route.has(cut))
  expect bakery.survey.loose_doors.has(LooseDoor { cell: cell(39, 6), is_inlet: true })

  arrivals = bakery.schedule.batches.values().filter_map(
    batch => batch.step(:bake).route.find(cut).map(at => batch.step(:bake).departure() + at)
  )

  // It's there until the sixth tray has slid all the way on to the next cell.
  bakery.run_until((arrivals.max() else panic("none is mixed")) + 6)
  expect bakery.floor.tiles[cut].is_belt()
  bakery.tick()
  expect bakery.floor.tiles[cut].is_bare()
}

test "a station that's opened again before it goes takes bookings again" {
  var bakery = midnight_bakery()
  (stage, floor) = (Stage.all[each(0..4)], copy bakery.floor)
  id = floor.open_stations(stage)[1]
  bakery.set_closed(id, true)
  bakery.set_closed(id, false)
  expect bakery.floor == floor

  first_new = bakery.schedule.next_id
  bakery.run_until(bakery.now() + 30 * clock.minute)
  expect bakery.schedule.batches.any(
    (it, batch) => it >= first_new and batch.step(stage).station == id
  )
}

// The planner once took most of a minute over this, searching for mixers that weren't there.
test "with one mixer left, the bakery goes on" {
  set_time_limit(60s)
  var bakery = midnight_bakery()
  for mixer in bakery.floor.open_stations(:mix)[1..] { bakery.set_closed(mixer, true) }
  bakery.run_until(5 * clock.hour)
  expect bakery.schedule.batches.count((_, batch) => batch.start() > 4 * clock.hour) > 10
  bakery.expect_journeys_on_belts()
}

test "with every oven closed, nothing more is mixed and a rush order is refused" {
  var bakery = midnight_bakery()
  for oven in bakery.floor.open_stations(:bake) { bakery.set_closed(oven, true) }
  expect bakery.rush(:baguette) is none
  bakery.run_until(6 * clock.hour)
  ordered = bakery.total(it => it.ordered)
  expect bakery.schedule.batches.size == 0
  expect bakery.rush(:baguette) is none and bakery.total(it => it.ordered) == ordered
}

// A checksum of every booking in the first night. From 23:45, every station of one kind is taped
// off for ten minutes, or else none is, since the docks can't be.
fn checksum_of_night(stage: Stage) -> Int {
  var bakery = Bakery(), sum = 0
  ids = bakery.floor.open_stations(stage)
  while bakery.now() < clock.night_length {
    if bakery.now() is 495 | 525 {
      for id in ids.filter(it => bakery.floor.stations.has(it)) {
        bakery.set_closed(id, bakery.now() == 495)
      }
    }

    first_new = bakery.schedule.next_id
    bakery.tick()
    for id in first_new..bakery.schedule.next_id {
      batch = bakery.schedule.batches.get(id) else panic("it has gone")
      for step in batch.steps {
        for number in step.route
            + [Int(batch.recipe), step.station, step.slot, step.from, step.to] {
          sum = (sum * 31 + number) % 1_000_000_007
        }
      }
    }
  }

  sum
}

// These sums come from the bakery as it was before it measured its traffic or had a forecast.
test "looking changes nothing: every batch is booked as it always was" {
  set_time_limit(120s)
  (stage, sum) =
    each((Stage.mix, 161_414_050), (Stage.cool, 254_636_650), (Stage.ship, 363_352_049))
  expect checksum_of_night(stage) == sum
}

// Each tray is on a belt or in a station that's still there.
fn Bakery.expect_trays_supported(self) {
  for _, batch in @schedule.batches {
    if batch.start() > @now() { continue }
    for step in batch.steps {
      for tray in 0..recipes.trays_per_batch {
        if step.cell_under(tray, @now()) is some(cell) { expect @floor.tiles[cell].is_belt() }
        if step.holds(tray, @now()) { expect @floor.stations.has(step.station) }
      }
    }
  }
}

fn Bakery.expect_no_bookings_on_tape(self, from_id: Int) {
  for id in from_id..@schedule.next_id {
    if @schedule.batches.get(id) is some(batch) { expect not @crosses_tape(batch) }
  }
}

// Whatever is taped off is only still there because a firm booking has yet to pass it.
fn Bakery.expect_tape_is_needed(self) {
  var stations = Set<Int>(), cells = Set<Int>(), links = Set<Link>()
  for _, batch in @schedule.batches {
    if not @schedule.is_firm(batch) {
      expect not @crosses_tape(batch)
      continue
    }

    for step in batch.steps {
      if step.cleared() > @now() { stations.add(step.station) }
      for i, cell in step.route {
        if step.departure() + i + recipes.trays_per_batch >= @now() { cells.add(cell) }
      }

      for i, link in links_of(step) {
        if step.departure() + i + recipes.trays_per_batch >= @now() { links.add(link) }
      }
    }
  }

  // An undo tapes off a station's doors too, and they stay for as long as it does.
  for id in stations {
    for door in @floor.station(id).doors() {
      if @floor.tiles[door].closed_sides != 0 { cells.add(door) }
    }
  }

  expect @floor.closed_links().all(link => links.has(link))
  for cell, tile in @floor.tiles {
    if not tile.is_closed { continue }
    expect if tile.station is some(id) { stations.has(id) } else { cells.has(cell) }
  }
}

// All that has to hold after any change to the floor.
fn Bakery.expect_sound_floor(self) {
  @expect_journeys_on_belts()
  @expect_tape_is_needed()

  // They're in no particular order, since a station that goes changes that of the rest.
  expect Set.of(@survey.loose_doors) == Set.of(connections.loose_doors(@floor))
  expect @survey.bakeable == connections.bakeable_recipes(@floor)

  // These would panic if a tray were in a station that had been removed.
  _ = trays.trays_of(self, F64(@now()) + 0.5)
  _ = steam.puffs_of(self, F64(@now()) + 0.5)
}

// Runs on, and looks at every tick.
fn Bakery.watch(edit self, ticks: Int) {
  for _ in 0..ticks {
    first_new = @schedule.next_id
    @tick()
    @expect_no_bookings_on_tape(first_new)
    @expect_trays_supported()
    @expect_ovens_at_heat()
  }
}

// Most of the floor is taken, so it may need many tries.
fn Bakery.build_anywhere(edit self, edit rng: random.Rng) {
  stage = Stage.all[rng.below(4)]
  for _ in 0..200 {
    station = Station.centered(stage, rng.below(grid.width), rng.below(grid.height))
    if @floor.has_room_for(station) and @build(station) is not none { return }
  }
}

// Does one thing that a person might, anywhere on the floor.
fn Bakery.meddle(edit self, edit rng: random.Rng) {
  stroke = grid.path_between(rng.below(grid.cell_count), rng.below(grid.cell_count))
  id = @floor.stations.keys()[rng.below(@floor.stations.size)]
  match rng.below(10) {
    0 | 1 => @lay_belt(stroke)
    2 => @close_belts(stroke[..min(stroke.size, 12)])
    3 => @build_anywhere(edit rng)
    4 => @set_closed(id, not @floor.station(id).is_closed)
    5 => if @rush(Recipe.all[rng.below(6)]) is some(order) { @expect_no_bookings_on_tape(order.id) }
    else => @watch(rng.below(40))
  }
}

test "whatever is done to the floor, mixed dough keeps its journey and its belts" {
  set_time_limit(300s)
  seed = each(0..12)
  var rng = random.new(seed), bakery = midnight_bakery()

  // The last few go through dawn, or through dusk.
  if seed >= 8 {
    bakery.run_until((if seed < 10 { clock.night_length } else { clock.day }) - clock.hour)
  }

  for _ in 0..80 {
    firm = bakery.schedule.batches.filter((_, batch) => bakery.schedule.is_firm(batch))
    bakery.meddle(edit rng)
    expect firm.all(
      (id, it) => it.finish() <= bakery.now() or bakery.schedule.batches.get(id) == it
    )
    bakery.expect_sound_floor()
  }
}

test "on any floor, a rush order gets the soonest place, and is refused only if there's none" {
  set_time_limit(300s)
  seed = each(0..5)
  var rng = random.new(seed), bakery = midnight_bakery()
  for _ in 0..10 { bakery.meddle(edit rng) }

  // Each kind of station in turn is made scarce, apart from the docks, which can't be closed.
  for id in bakery.floor.open_stations(Stage.all[seed])[2..] { bakery.set_closed(id, true) }
  for _ in 0..40 {
    recipe = Recipe.all[rng.below(6)]
    soonest = bakery.soonest_bake(recipe)
    if bakery.rush(recipe) is some(order) {
      expect bakery.schedule.batches.get(order.id)?.step(:bake).from == soonest
    } else {
      expect soonest is none
    }
  }
}

// A refusal blames other dough just when the recipe is bakeable, so this is what makes that true.
test "with nothing booked, the planner can place a rush order for just the bakeable recipes" {
  set_time_limit(300s)
  for seed in 0..150 {
    floor = random_floor(seed)
    empty = Schedule(now: seed * 97)
    placed = Recipe.all.filter(recipe => ovens.propose_rush(empty, floor, recipe) is not none)
    expect Bakery.at_dusk(floor, Night {}).survey.bakeable == placed
  }
}

// ## Undo

fn Bakery.is_bare(self, from: (Int, Int), to: (Int, Int)) -> Bool {
  grid.path_between(cell(from.0, from.1), cell(to.0, to.1)).all(it => @floor.tiles[it].is_bare())
}

fn Bakery.waiting_and_booked(self) -> (Int, Int) {
  pieces = ledger.ledger_of(self)
  (pieces.pieces(:waiting), pieces.pieces(:booked))
}

// The floors may differ in the number that the next station will get.
fn Bakery.expect_same_as(self, other: Bakery) {
  expect @floor.tiles == other.floor.tiles and @floor.stations == other.floor.stations
  expect Set.of(@survey.loose_doors) == Set.of(other.survey.loose_doors)
  expect @survey.bakeable == other.survey.bakeable

  // A Map's == ignores its order, which the planner goes by.
  expect @floor.stations.keys() == other.floor.stations.keys()
  expect @schedule.batches.keys() == other.schedule.batches.keys()
  expect Bakery { ..self, floor: other.floor, survey: other.survey }
    == Bakery { ..other, earlier_floor: none }
}

test "what's built and undone straight away leaves the whole bakery as it was" {
  var bakery = first_visit_bakery()
  expect not bakery.can_undo()
  match each(0..3) {
    0 => _ = bakery.build(Station.centered(:bake, 66, 6))
    1 => draw_belt(edit bakery, (50, 19), (50, 23))
    else => draw_belt(edit bakery, (35, 20), (36, 20))
  }

  expect bakery.can_undo() and bakery.floor.tiles != first_visit_bakery().floor.tiles
  bakery.undo()
  expect not bakery.can_undo()
  bakery.expect_same_as(first_visit_bakery())
}

test "there's one step, and a try that changes nothing neither uses it up nor replaces it" {
  var bakery = first_visit_bakery()
  draw_belt(edit bakery, (74, 50), (86, 50))
  with_first = copy bakery
  draw_belt(edit bakery, (86, 50), (86, 45))

  // These are no room, a belt that's there, one that runs the other way, and a tap.
  expect bakery.build(Station.centered(:bake, 55, 6)) is none
  draw_belt(edit bakery, (54, 2), (58, 2))
  draw_belt(edit bakery, (58, 2), (54, 2))
  bakery.lay_belt([])

  // Remove does nothing to bare floor, a door or a dock.
  bakery.close_belts([cell(0, 0), cell(39, 6)])
  bakery.set_closed(bakery.floor.open_stations(:ship)[0], true)
  for _ in 0..2 {
    bakery.undo()
    expect bakery.floor == with_first.floor and not bakery.can_undo()
  }
}

test "Remove writes the diary afresh even on bare floor, and an undo that moves no batch doesn't" {
  var bakery = first_visit_bakery(), fresh = first_visit_bakery()
  before = copy bakery.diary
  fresh.rewrite_diary()
  expect fresh.diary != before

  draw_belt(edit bakery, (50, 19), (50, 23))
  bakery.undo()
  expect bakery.diary == before
  bakery.close_belts([cell(0, 0)])
  expect bakery.diary == fresh.diary
}

test "there's nothing to undo after any change that's made with Remove" {
  var bakery = first_visit_bakery()
  open = bakery.floor.open_stations(:bake)
  bakery.set_closed(open[0], true)
  draw_belt(edit bakery, (74, 50), (86, 50))
  match each(0..3) {
    0 => bakery.close_belts([cell(37, 2)])
    1 => bakery.set_closed(open[1], true)
    else => bakery.set_closed(open[0], false)
  }

  expect not bakery.can_undo()
}

test "undoing the cold oven's belt out sends back just the batches that were to ride it" {
  var bakery = first_visit_bakery()
  join_cold_oven(edit bakery)
  bakery.run_until(175 * clock.minute)
  expect bakery.waiting_and_booked() == (642, 1488)
  before = copy bakery.schedule
  bakery.undo()
  expect bakery.now() == before.now and bakery.waiting_and_booked() == (786, 1344)
  bakery.expect_released(before, batch => batch.step(:cool).route.has(cell(70, 28)))
  expect bakery.schedule.batches.size == before.batches.size - 6
  expect bakery.is_bare((70, 27), (70, 29)) and bakery.floor.tiles[cell(61, 24)].is_belt()
  expect bakery.survey.loose_doors == [LooseDoor { cell: cell(70, 26), is_inlet: false }]
}

// The cold oven has its belts, but the one in stops just short of the belt that brings dough.
fn nearly_joined() -> Bakery {
  var bakery = first_visit_bakery()
  draw_belt(edit bakery, (61, 23), (61, 26))
  draw_belt(edit bakery, (70, 26), (70, 30))
  bakery
}

// That bakery an hour after it built an oven, a belt round the crowded corner, or the missing join.
fn bakery_using(new_thing: Int) -> Bakery {
  var bakery = nearly_joined()
  match new_thing {
    0 => _ = bakery.build(Station.centered(:bake, 66, 6))
    1 => draw_belt(edit bakery, (74, 50), (86, 45))
    else => draw_belt(edit bakery, (61, 22), (61, 23))
  }

  bakery.run_until(bakery.now() + clock.hour)
  bakery
}

test "what mixed dough is counting on is taped off by an undo, and goes once that has passed" {
  set_time_limit(120s)
  first = nearly_joined().floor
  var bakery = bakery_using(each(0..3))
  (before, open) = (copy bakery.schedule, open_parts(first))
  expect before.batches.any((_, batch) => before.is_firm(batch) and not open.can_carry(batch))

  bakery.undo()
  bakery.expect_released(before, batch => not open.can_carry(batch))
  expect plan_of(bakery.floor) == plan_of(first) and bakery.floor.tiles != first.tiles
  while bakery.floor.tiles != first.tiles {
    bakery.watch(1)
    bakery.expect_journeys_on_belts()
    bakery.expect_tape_is_needed()
  }

  expect bakery.floor.stations == first.stations
}

test "a rush order keeps the new oven that it's booked in, even before it's mixed" {
  var bakery = first_visit_bakery()
  oven = bakery.build(Station.centered(:bake, 66, 6)) else panic("there's no room")
  while not bakery.has_booking_at(oven) { _ = bakery.rush(:sourdough) else panic("refused") }
  before = copy bakery.schedule
  bakery.undo()
  expect bakery.schedule == before and bakery.floor.station(oven).is_closed
}

test "an oven that's been undone can be opened again before it goes, and keeps its doors" {
  var bakery = bakery_using(0)
  oven = station_at(bakery, 66, 6)
  bakery.undo()
  while not bakery.is_bare((61, 3), (61, 5)) { bakery.tick() }
  bakery.set_closed(oven, false)
  draw_belt(edit bakery, (61, 2), (61, 6))
  draw_belt(edit bakery, (70, 6), (73, 6))
  first_new = bakery.schedule.next_id
  bakery.watch(30 * clock.minute)
  expect bakery.schedule.batches.any(
    (id, batch) => id >= first_new and batch.step(:bake).station == oven
  )
}

// The slow way to see a floor: the stations and the links that a new booking could use.
data OpenParts { stations: Set<Int>, links: Set<Link> }

fn open_parts(floor: Floor) -> OpenParts {
  var links = Set<Link>()
  for from, tile in floor.tiles {
    for direction in Direction.all {
      to = floor.follow(from, direction, :downstream) else continue
      expect floor.follow(to, grid.opposite(direction), :upstream) == from or tile.is_closed
      if not tile.is_closed { links.add(Link { from, to }) }
    }
  }

  OpenParts { stations: Set.of(Stage.all.flat_map(stage => floor.open_stations(stage))), links }
}

fn OpenParts.can_carry(self, batch: Batch) -> Bool {
  batch.steps.all(step => @stations.has(step.station) and links_of(step).all(it => @links.has(it)))
}

// A short stroke from a cell of belt, so it often makes a shortcut, or lifts some tape.
fn Bakery.random_stroke(self, edit rng: random.Rng) -> List<Int> {
  var belts = List<Int>(), taped = List<Int>()
  for it, tile in @floor.tiles {
    if tile.is_belt() { belts.push(it) }
    if tile.is_belt() and tile.is_closed { taped.push(it) }
  }

  starts = if taped.is_empty() or rng.below(2) == 0 { belts } else { taped }
  from = starts[rng.below(starts.size)]
  (x, y) = (grid.column_of(from) + rng.below(9) - 4, grid.row_of(from) + rng.below(9) - 4)
  grid.path_between(from, grid.cell_at(x, y) else from)
}

fn Bakery.expect_undo_to_bring(edit self, wanted: OpenParts) {
  before = copy self
  @undo()
  expect open_parts(@floor) == wanted and @now() == before.now()
  expect @schedule.batches == before.schedule.batches.filter(
    (_, it) => before.schedule.is_firm(it) or wanted.can_carry(it)
  )

  // What has left the floor since it was built doesn't come back.
  for it, tile in @floor.tiles {
    was = before.floor.tiles[it]
    expect (tile.exits & ~was.exits) == 0 and (tile.station is none or tile.station == was.station)
  }
}

test "whatever is done meanwhile, an undo brings back the floor as it was, and moves no other batch" {
  set_time_limit(300s)
  seed = each(0..8)
  var rng = random.new(seed), bakery = midnight_bakery(), earlier: OpenParts? = none, undone = 0

  // The last two go through dawn, or through dusk.
  if seed >= 6 {
    bakery.run_until((if seed == 6 { clock.night_length } else { clock.day }) - clock.hour)
  }

  for _ in 0..120 {
    before = copy bakery
    match rng.below(13) {
      0..=3 => {
        if rng.below(3) > 0 {
          bakery.lay_belt(bakery.random_stroke(edit rng))
        } else {
          bakery.build_anywhere(edit rng)
        }

        if bakery.floor != before.floor {
          earlier = open_parts(before.floor)
          var at_once = copy bakery
          at_once.undo()
          at_once.expect_same_as(before)
        }
      }
      4..=6 => if earlier.take() is some(wanted) {
        bakery.expect_undo_to_bring(wanted)
        undone += 1
      } else {
        bakery.undo()
        expect bakery == before
      }
      7 => {
        id = bakery.floor.stations.keys()[rng.below(bakery.floor.stations.size)]
        if rng.below(2) == 0 {
          bakery.close_belts(bakery.random_stroke(edit rng))
        } else {
          bakery.set_closed(id, not bakery.floor.station(id).is_closed)
        }

        if bakery.floor != before.floor { earlier = none }
      }
      8 => if bakery.rush(Recipe.all[rng.below(6)]) is some(order) {
        bakery.expect_no_bookings_on_tape(order.id)
      }
      else => bakery.watch(rng.below(30))
    }

    expect bakery.can_undo() == (earlier is not none)
    bakery.expect_sound_floor()
  }

  expect undone >= 5
}
