import ../bakeries { draw_belt, first_visit_bakery, midnight_bakery }
import ../floor/connections { LooseDoor }
import ../floor/layout { cell }
import ../rules/recipes { Stage }

test "closing a station moves just the unmixed batches that were to use it" {
  var bakery = midnight_bakery()
  (stage, before) = (Stage.all[each(0..4)], copy bakery.schedule)
  id = bakery.floor.open_stations(stage)[1]
  bakery.set_closed(id, true)
  bakery.expect_released(before, batch => batch.step(stage).station == id)
}

test "a closed oven bakes the dough that's mixed for it, takes no more, and then goes" {
  var bakery = midnight_bakery()
  oven = bakery.floor.open_stations(:bake)[0]
  mixed = bakery.schedule.batches.filter(
    (_, batch) => batch.step(:bake).station == oven and batch.start() <= bakery.now()
  )
  bakery.set_closed(oven, true)
  expect bakery.schedule.batches.filter((_, batch) => batch.step(:bake).station == oven) == mixed

  emptied = mixed.map((_, batch) => batch.step(:bake).cleared()).max() else panic("none is mixed")
  while bakery.now() < emptied - 1 {
    bakery.tick()
    bakery.expect_ovens_at_heat()
  }

  expect bakery.floor.stations.has(oven)
  bakery.tick()
  expect not bakery.floor.stations.has(oven) and bakery.floor.tiles[cell(43, 6)].is_bare()
}

test "a closed belt carries the dough that's mixed for it, takes no more, and then goes" {
  var bakery = midnight_bakery()
  (cut, before) = (cell(37, 2), copy bakery.schedule)
  bakery.close_belts([cut])
  bakery.expect_released(before, batch => batch.step(:bake).route.has(cut))
  expect bakery.survey.loose_doors.has(LooseDoor { cell: cell(39, 6), is_inlet: true })

  arrivals = bakery.schedule.batches.values().filter_map(
    batch => batch.step(:bake).route.find(cut).map(at => batch.step(:bake).departure() + at)
  )

  // It's there until the sixth tray has slid all the way on to the next cell.
  bakery.run_until((arrivals.max() else panic("none is mixed")) + 6)
  expect bakery.floor.tiles[cut].is_belt()
  bakery.tick()
  expect bakery.floor.tiles[cut].is_bare()
}

test "a station that's opened again before it goes takes bookings again" {
  var bakery = midnight_bakery()
  (stage, floor) = (Stage.all[each(0..4)], copy bakery.floor)
  id = floor.open_stations(stage)[1]
  bakery.set_closed(id, true)
  bakery.set_closed(id, false)
  expect bakery.floor == floor

  first_new = bakery.schedule.next_id
  bakery.run_until(bakery.now() + 30 * clock.minute)
  expect bakery.schedule.batches.any(
    (it, batch) => it >= first_new and batch.step(stage).station == id
  )
}

test "with every oven closed, nothing more is mixed and a rush order is refused" {
  var bakery = midnight_bakery()
  for oven in bakery.floor.open_stations(:bake) { bakery.set_closed(oven, true) }
  expect bakery.rush(:baguette) is none
  bakery.run_until(6 * clock.hour)
  ordered = bakery.total(it => it.ordered)
  expect bakery.schedule.batches.size == 0
  expect bakery.rush(:baguette) is none and bakery.total(it => it.ordered) == ordered
}

test "Remove writes the diary afresh even on bare floor, and an undo that moves no batch doesn't" {
  var bakery = first_visit_bakery(), fresh = first_visit_bakery()
  before = copy bakery.diary
  fresh.rewrite_diary()
  expect fresh.diary != before

  draw_belt(edit bakery, (50, 19), (50, 23))
  bakery.undo()
  expect bakery.diary == before
  bakery.close_belts([cell(0, 0)])
  expect bakery.diary == fresh.diary
}
