// Bakeries for tests to start from, and ways to change them.
import ./bakery { Bakery }
import ./floor/grid { path_between }
import ./floor/layout { cell }
import ./rules/clock

// The bakery has no randomness, so this is the one that a first visit opens with, at 23:45.
pub fn first_visit_bakery() -> Bakery {
  var bakery = Bakery()
  bakery.run_until(165 * clock.minute)
  bakery
}

pub fn midnight_bakery() -> Bakery {
  var bakery = Bakery()
  bakery.run_until(3 * clock.hour)
  bakery
}

// A first visit's bakery once no spiral leads to a dock. It may also have a mesh of belts round its
// ovens.
pub fn moving_the_spirals(has_more_belts: Bool = false) -> Bakery {
  var bakery = first_visit_bakery()
  if has_more_belts {
    for x in [37, 49, 71, 75] { draw_belt(edit bakery, (x, 1), (x, 51)) }
    for x in [38, 60, 72] { draw_belt(edit bakery, (x, 51), (x, 1)) }
    for y in 1..=51 by 10 { draw_belt(edit bakery, (34, y), (75, y)) }
  }

  for y in 5..=45 by 10 { bakery.set_closed(station_at(bakery, 91, y), true) }
  for y in 10..=40 by 10 { bakery.close_belts([cell(90, y)]) }
  bakery
}

pub fn station_at(bakery: Bakery, x: Int, y: Int) -> Int {
  bakery.floor.tiles[cell(x, y)].station else panic("there's no station at ({x}, {y})")
}

pub fn draw_belt(edit bakery: Bakery, from: (Int, Int), to: (Int, Int)) {
  bakery.lay_belt(path_between(cell(from.0, from.1), cell(to.0, to.1)))
}

// The ends of its belt in, and of its belt out.
pub const cold_oven_belts = [((61, 22), (61, 26)), ((70, 26), (70, 30))]

pub fn join_cold_oven(edit bakery: Bakery) {
  for (from, to) in cold_oven_belts { draw_belt(edit bakery, from, to) }
}
