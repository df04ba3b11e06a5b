import random
import ./bakeries { first_visit_bakery, station_at }
import ./bakery { Bakery, Night }
import ./floor/grid
import ./floor/layout { cell }
import ./floor/station { Station }
import ./rules/recipes { Recipe, Stage }

fn kinds(bakery: Bakery) -> List<Int> {
  Stage.all.map(stage => bakery.stations_percent(bakery.floor.open_stations(stage)))
}

test "a first visit has its real last hour" {
  bakery = first_visit_bakery()
  expect kinds(bakery) == [47, 70, 69, 24, 15]
  expect bakery.busiest_belt() == cell(74, 40) and bakery.belt_percent(cell(74, 40)) == 74
  expect [(55, 6), (44, 6), (66, 16), (66, 26)].map(((x, y)) => bakery.stations_percent([
    station_at(bakery, x, y),
  ])) == [99, 56, 32, 0]
}

test "a night that's reopened has been idle, and its first bookings don't count" {
  var bakery = Bakery.at_dusk(layout.first_floor(), Night { index: each(0, 3) })
  bakery.tick()
  expect bakery.schedule.batches.size > 0
  expect kinds(bakery) == [0, 0, 0, 0, 0] and bakery.busiest_belt() is none
}

test "halves round up" {
  expect [0, 3, 4, 17, 18, 716, 717, 720].map(held => Share { held, ticks: 720 }.percent())
    == [0, 0, 1, 2, 3, 99, 100, 100]
}

test "an oven and its belts start idle where others stood, but not if they never went" {
  var bakery = first_visit_bakery()
  (id, belt) = (station_at(bakery, 55, 6), grid.path_between(cell(50, 2), cell(50, 6)))
  (oven, before) = (bakery.floor.station(id), belt.map(it => bakery.belt_percent(it)))
  for is_gone in [false, true] {
    bakery.set_closed(id, true)
    bakery.close_belts(belt[1..])
    if is_gone {
      while bakery.floor.stations.has(id) { bakery.tick() }
    } else {
      bakery.set_closed(id, false)
      bakery.lay_belt(belt)
      expect bakery.stations_percent([id]) == 99
      expect belt.map(it => bakery.belt_percent(it)) == before and before.all(it => it > 0)
    }
  }

  // The last dough went in about half an hour ago, so the old belt would still show it.
  next = bakery.build(oven) else panic("there's no room")
  bakery.lay_belt(belt)
  expect bakery.stations_percent([next]) == 0
  expect belt[1..].map(it => bakery.belt_percent(it)) == [0, 0, 0, 0]
}

// The slow way: where every tray was at one tick. `slots` are a station's id and a slot's number.
data Snapshot { cells: Set<Int> = Set(), slots: Set<(Int, Int)> = Set() }

fn snapshot_of(bakery: Bakery) -> Snapshot {
  var seen = Snapshot {}
  for _, batch in bakery.schedule.batches {
    for step in batch.steps {
      for tray in 0..6 {
        if step.cell_under(tray, bakery.now()) is some(it) { seen.cells.add(it) }
        if step.holds(tray, bakery.now()) { seen.slots.add((step.station, step.slot)) }
      }
    }
  }

  seen
}

// `built` has the first snapshot that can count for each cell of belt.
data Model { snapshots: List<Snapshot> = [], built: Map<Int, Int> = Map() }

fn Model.follow_floor(edit self, floor: Floor) {
  @built.retain((it, _) => floor.tiles[it].is_belt())
  for it, tile in floor.tiles {
    if tile.is_belt() and not @built.has(it) { @built[it] = @snapshots.size }
  }
}

fn Model.expect_same(self, bakery: Bakery) {
  first = max(@snapshots.size - 180, 0)
  var open = List<(Int, Int)>()
  for it, since in @built {
    held = @snapshots[max(first, since)..].count(seen => seen.cells.has(it))
    expect (it, bakery.belt_percent(it)) == (it, (100 * held + 90) / 180)
    if held > 0 and not bakery.floor.tiles[it].is_closed { open.push((it, held)) }
  }

  expect bakery.busiest_belt()
    == open.min_by(((it, held)) => (-held, grid.row_of(it), grid.column_of(it)))?.0

  var held = Map<Int, Int>()
  for seen in @snapshots[first..] {
    for (id, _) in seen.slots { held.get_or_insert(id, 0) += 1 }
  }

  for id, station in bakery.floor.stations {
    slots = station.shape().slots
    expect bakery.stations_percent([id])
      == (100 * (held.get(id) else 0) + 90 * slots) / (180 * slots)
  }
}

test "whatever is done to the floor, each figure is that of the trays that really passed" {
  set_time_limit(300s)
  var rng = random.new(each(0..4)), bakery = Bakery(), model = Model {}
  var removed = List<List<Int>>()
  model.follow_floor(bakery.floor)
  for _ in 0..100 {
    from = rng.below(grid.cell_count)
    stroke = grid.path_between(from, min(from + rng.below(8), grid.cell_count - 1))
    id = bakery.floor.stations.keys()[rng.below(bakery.floor.stations.size)]
    match rng.below(8) {
      0 => {
        bakery.close_belts(stroke)
        removed.push(stroke)
      }
      1 => bakery.lay_belt(removed.pop() else stroke)
      2 => bakery.set_closed(id, not bakery.floor.station(id).is_closed)
      3 => _ = bakery.build(Station.centered(:bake, [66, 55][rng.below(2)], 6 + 10 * rng.below(5)))
      4 => _ = bakery.rush(Recipe.all[rng.below(6)])
      else => for _ in 0..rng.below(40) {
        bakery.tick()
        model.snapshots.push(snapshot_of(bakery))
        model.follow_floor(bakery.floor)
      }
    }

    model.follow_floor(bakery.floor)
    model.expect_same(bakery)
  }
}
