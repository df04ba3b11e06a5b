import random
import ../bakeries { draw_belt, first_visit_bakery, join_cold_oven, midnight_bakery, station_at }
import ../floor/connections { LooseDoor }
import ../floor/grid { Direction }
import ../floor/layout { cell }
import ../floor/plan { plan_of }
import ../ledger
import ../rules/recipes { Stage }

// ## The one step

// The floors may differ in the number that the next station will get.
fn Bakery.expect_same_as(self, other: Bakery) {
  expect @floor.tiles == other.floor.tiles and @floor.stations == other.floor.stations
  expect Set.of(@survey.loose_doors) == Set.of(other.survey.loose_doors)
  expect @survey.bakeable == other.survey.bakeable

  // A Map's == ignores its order, which the planner goes by.
  expect @floor.stations.keys() == other.floor.stations.keys()
  expect @schedule.batches.keys() == other.schedule.batches.keys()
  expect Bakery { ..self, floor: other.floor, survey: other.survey }
    == Bakery { ..other, earlier_floor: none }
}

test "what's built and undone straight away leaves the whole bakery as it was" {
  var bakery = first_visit_bakery()
  expect not bakery.can_undo()
  match each(0..3) {
    0 => _ = bakery.build(Station.centered(:bake, 66, 6))
    1 => draw_belt(edit bakery, (50, 19), (50, 23))
    else => draw_belt(edit bakery, (35, 20), (36, 20))
  }

  expect bakery.can_undo() and bakery.floor.tiles != first_visit_bakery().floor.tiles
  bakery.undo()
  expect not bakery.can_undo()
  bakery.expect_same_as(first_visit_bakery())
}

test "there's one step, and a try that changes nothing neither uses it up nor replaces it" {
  var bakery = first_visit_bakery()
  draw_belt(edit bakery, (74, 50), (86, 50))
  with_first = copy bakery
  draw_belt(edit bakery, (86, 50), (86, 45))

  // These are no room, a belt that's there, one that runs the other way, and a tap.
  expect bakery.build(Station.centered(:bake, 55, 6)) is none
  draw_belt(edit bakery, (54, 2), (58, 2))
  draw_belt(edit bakery, (58, 2), (54, 2))
  bakery.lay_belt([])

  // Remove does nothing to bare floor, a door or a dock.
  bakery.close_belts([cell(0, 0), cell(39, 6)])
  bakery.set_closed(bakery.floor.open_stations(:ship)[0], true)
  for _ in 0..2 {
    bakery.undo()
    expect bakery.floor == with_first.floor and not bakery.can_undo()
  }
}

test "there's nothing to undo after any change that's made with Remove" {
  var bakery = first_visit_bakery()
  open = bakery.floor.open_stations(:bake)
  bakery.set_closed(open[0], true)
  draw_belt(edit bakery, (74, 50), (86, 50))
  match each(0..3) {
    0 => bakery.close_belts([cell(37, 2)])
    1 => bakery.set_closed(open[1], true)
    else => bakery.set_closed(open[0], false)
  }

  expect not bakery.can_undo()
}

// ## Batches that were counting on what goes

fn Bakery.is_bare(self, from: (Int, Int), to: (Int, Int)) -> Bool {
  grid.path_between(cell(from.0, from.1), cell(to.0, to.1)).all(it => @floor.tiles[it].is_bare())
}

fn Bakery.waiting_and_booked(self) -> (Int, Int) {
  pieces = ledger.ledger_of(self)
  (pieces.pieces(:waiting), pieces.pieces(:booked))
}

test "undoing the cold oven's belt out sends back just the batches that were to ride it" {
  var bakery = first_visit_bakery()
  join_cold_oven(edit bakery)
  bakery.run_until(175 * clock.minute)
  expect bakery.waiting_and_booked() == (642, 1488)
  before = copy bakery.schedule
  bakery.undo()
  expect bakery.now() == before.now and bakery.waiting_and_booked() == (786, 1344)
  bakery.expect_released(before, batch => batch.step(:cool).route.has(cell(70, 28)))
  expect bakery.schedule.batches.size == before.batches.size - 6
  expect bakery.is_bare((70, 27), (70, 29)) and bakery.floor.tiles[cell(61, 24)].is_belt()
  expect bakery.survey.loose_doors == [LooseDoor { cell: cell(70, 26), is_inlet: false }]
}

// The cold oven has its belts, but the one in stops just short of the belt that brings dough.
fn nearly_joined() -> Bakery {
  var bakery = first_visit_bakery()
  draw_belt(edit bakery, (61, 23), (61, 26))
  draw_belt(edit bakery, (70, 26), (70, 30))
  bakery
}

// That bakery an hour after it built an oven, a belt round the crowded corner, or the missing join.
fn bakery_using(new_thing: Int) -> Bakery {
  var bakery = nearly_joined()
  match new_thing {
    0 => _ = bakery.build(Station.centered(:bake, 66, 6))
    1 => draw_belt(edit bakery, (74, 50), (86, 45))
    else => draw_belt(edit bakery, (61, 22), (61, 23))
  }

  bakery.run_until(bakery.now() + clock.hour)
  bakery
}

test "what mixed dough is counting on is taped off by an undo, and goes once that has passed" {
  set_time_limit(120s)
  first = nearly_joined().floor
  var bakery = bakery_using(each(0..3))
  (before, open) = (copy bakery.schedule, open_parts(first))
  expect before.batches.any((_, batch) => before.is_firm(batch) and not open.can_carry(batch))

  bakery.undo()
  bakery.expect_released(before, batch => not open.can_carry(batch))
  expect plan_of(bakery.floor) == plan_of(first) and bakery.floor.tiles != first.tiles
  while bakery.floor.tiles != first.tiles {
    bakery.watch(1)
    bakery.expect_journeys_on_belts()
    bakery.expect_tape_is_needed()
  }

  expect bakery.floor.stations == first.stations
}

test "a rush order keeps the new oven that it's booked in, even before it's mixed" {
  var bakery = first_visit_bakery()
  oven = bakery.build(Station.centered(:bake, 66, 6)) else panic("there's no room")
  while not bakery.has_booking_at(oven) { _ = bakery.rush(:sourdough) else panic("refused") }
  before = copy bakery.schedule
  bakery.undo()
  expect bakery.schedule == before and bakery.floor.station(oven).is_closed
}

test "an oven that's been undone can be opened again before it goes, and keeps its doors" {
  var bakery = bakery_using(0)
  oven = station_at(bakery, 66, 6)
  bakery.undo()
  while not bakery.is_bare((61, 3), (61, 5)) { bakery.tick() }
  bakery.set_closed(oven, false)
  draw_belt(edit bakery, (61, 2), (61, 6))
  draw_belt(edit bakery, (70, 6), (73, 6))
  first_new = bakery.schedule.next_id
  bakery.watch(30 * clock.minute)
  expect bakery.schedule.batches.any(
    (id, batch) => id >= first_new and batch.step(:bake).station == oven
  )
}

// ## Against a slow model

// The slow way to see a floor: the stations and the links that a new booking could use.
data OpenParts { stations: Set<Int>, links: Set<Link> }

fn open_parts(floor: Floor) -> OpenParts {
  var links = Set<Link>()
  for from, tile in floor.tiles {
    for direction in Direction.all {
      to = floor.follow(from, direction, :downstream) else continue
      expect floor.follow(to, grid.opposite(direction), :upstream) == from or tile.is_closed
      if not tile.is_closed { links.add(Link { from, to }) }
    }
  }

  OpenParts { stations: Set.of(Stage.all.flat_map(stage => floor.open_stations(stage))), links }
}

fn OpenParts.can_carry(self, batch: Batch) -> Bool {
  batch.steps.all(step => @stations.has(step.station) and links_of(step).all(it => @links.has(it)))
}

// A short stroke from a cell of belt, so it often makes a shortcut, or lifts some tape.
fn Bakery.random_stroke(self, edit rng: random.Rng) -> List<Int> {
  var belts = List<Int>(), taped = List<Int>()
  for it, tile in @floor.tiles {
    if tile.is_belt() { belts.push(it) }
    if tile.is_belt() and tile.is_closed { taped.push(it) }
  }

  starts = if taped.is_empty() or rng.below(2) == 0 { belts } else { taped }
  from = starts[rng.below(starts.size)]
  (x, y) = (grid.column_of(from) + rng.below(9) - 4, grid.row_of(from) + rng.below(9) - 4)
  grid.path_between(from, grid.cell_at(x, y) else from)
}

fn Bakery.expect_undo_to_bring(edit self, wanted: OpenParts) {
  before = copy self
  @undo()
  expect open_parts(@floor) == wanted and @now() == before.now()
  expect @schedule.batches == before.schedule.batches.filter(
    (_, it) => before.schedule.is_firm(it) or wanted.can_carry(it)
  )

  // What has left the floor since it was built doesn't come back.
  for it, tile in @floor.tiles {
    was = before.floor.tiles[it]
    expect (tile.exits & ~was.exits) == 0 and (tile.station is none or tile.station == was.station)
  }
}

test "whatever is done meanwhile, an undo brings back the floor as it was, and moves no other batch" {
  set_time_limit(300s)
  seed = each(0..8)
  var rng = random.new(seed), bakery = midnight_bakery(), earlier: OpenParts? = none, undone = 0

  // The last two go through dawn, or through dusk.
  if seed >= 6 {
    bakery.run_until((if seed == 6 { clock.night_length } else { clock.day }) - clock.hour)
  }

  for _ in 0..120 {
    before = copy bakery
    match rng.below(13) {
      0..=3 => {
        if rng.below(3) > 0 {
          bakery.lay_belt(bakery.random_stroke(edit rng))
        } else {
          bakery.build_anywhere(edit rng)
        }

        if bakery.floor != before.floor {
          earlier = open_parts(before.floor)
          var at_once = copy bakery
          at_once.undo()
          at_once.expect_same_as(before)
        }
      }
      4..=6 => if earlier.take() is some(wanted) {
        bakery.expect_undo_to_bring(wanted)
        undone += 1
      } else {
        bakery.undo()
        expect bakery == before
      }
      7 => {
        id = bakery.floor.stations.keys()[rng.below(bakery.floor.stations.size)]
        if rng.below(2) == 0 {
          bakery.close_belts(bakery.random_stroke(edit rng))
        } else {
          bakery.set_closed(id, not bakery.floor.station(id).is_closed)
        }

        if bakery.floor != before.floor { earlier = none }
      }
      8 => if bakery.rush(Recipe.all[rng.below(6)]) is some(order) {
        bakery.expect_no_bookings_on_tape(order.id)
      }
      else => bakery.watch(rng.below(30))
    }

    expect bakery.can_undo() == (earlier is not none)
    bakery.expect_sound_floor()
  }

  expect undone >= 5
}
