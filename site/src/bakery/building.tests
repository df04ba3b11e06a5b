import random
import ../bakeries { join_cold_oven, midnight_bakery, station_at }
import ../planning/journey { DeadEnds, Planner }
import ../rules/recipes { Stage }

test "the cold oven is booked within a few minutes of getting its belts" {
  var bakery = midnight_bakery()
  oven = station_at(bakery, 64, 26)
  expect not bakery.has_booking_at(oven)
  join_cold_oven(edit bakery)
  bakery.run_until(bakery.now() + 5 * clock.minute)
  expect bakery.has_booking_at(oven)
}

test "three more ovens by midnight are enough to fill the first night's orders" {
  set_time_limit(120s)
  var bakery = midnight_bakery()
  join_cold_oven(edit bakery)
  for y in [26, 46] { _ = bakery.build(Station.centered(:bake, 55, y)) }
  bakery.run_until(clock.night_length)
  expect bakery.total(it => it.missed) == 0
}

test "an oven still gets work when a mixer that leads nowhere is built at its door" {
  var bakery = Bakery()
  oven = station_at(bakery, 64, 46)
  expect bakery.build(Station { stage: :mix, left: 55, top: 45 }) is not none
  bakery.run_until(10 * clock.minute)
  expect bakery.has_booking_at(oven)
}

// Whether a loaf could go from a mixer to a van by this oven, if it had the floor to itself.
fn can_bake(floor: Floor, oven: Int) -> Bool {
  planner = Planner { floor, diary: Diary(), recipe: :sourdough, now: 0 }
  var dead_ends = DeadEnds()
  _ = planner.journey(oven, 2 * clock.hour, edit dead_ends) catch _ { return false }
  true
}

test "whatever is built around them, the ovens that get work are just those that can bake" {
  set_time_limit(120s)
  var rng = random.new(each(0..20)), bakery = Bakery()
  first_ovens = bakery.floor.open_stations(:bake)
  for id in first_ovens {
    if rng.below(3) == 0 { bakery.set_closed(id, true) }
  }

  // Each neighbor is in line with an oven's doors, and shares one or is a cell short of that.
  for id in bakery.floor.open_stations(:bake) {
    (oven, gap) = (bakery.floor.station(id), 1 + rng.below(2))
    neighbor = Station.centered(Stage.all[rng.below(4)], 0, oven.door_row())
    for left in [oven.left - gap - neighbor.shape().width, oven.left + oven.shape().width + gap] {
      _ = bakery.build(Station { ..neighbor, left })
    }
  }

  bakery.run_until(10 * clock.minute)
  for id in bakery.floor.open_stations(:bake) {
    expect bakery.has_booking_at(id) == can_bake(bakery.floor, id)
  }
}
