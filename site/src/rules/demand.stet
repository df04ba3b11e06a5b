// The standing orders, which come in every half hour until there's no time left to bake them.
import ./clock { hour, minute }
import ./recipes { Recipe }

const interval = 30 * minute
const last_orders = 5 * hour

// Loaves keep, so they're wanted first. Pastries are best when they're baked last.
type Watch = early | middle | late

table usual_batches(recipe: Recipe, watch: Watch) -> Size {
  :sourdough | :early  => 14
  :sourdough | :middle => 4
  :sourdough | :late   => 0
  :baguette  | :early  => 10
  :baguette  | :middle => 10
  :baguette  | :late   => 4
  :tin_loaf  | :early  => 12
  :tin_loaf  | :middle => 8
  :tin_loaf  | :late   => 0
  :croissant | :early  => 5
  :croissant | :middle => 12
  :croissant | :late   => 16
  :milk_bun  | :early  => 10
  :milk_bun  | :middle => 14
  :milk_bun  | :late   => 16
  :swirl     | :early  => 7
  :swirl     | :middle => 11
  :swirl     | :late   => 14
}

pub fn has_closed(time: Int) -> Bool { clock.since_dusk(time) > last_orders }

// How many batches of a recipe are ordered at this very tick. `percent` is of the usual amount.
pub fn orders_at(time: Int, recipe: Recipe, percent: Size) -> Size {
  elapsed = clock.since_dusk(time)
  if elapsed % interval != 0 or has_closed(time) { return 0 }
  (usual_batches(recipe, Watch.all[elapsed / (2 * hour)]) * percent + 50) / 100
}

expect orders_at(0, :sourdough, 100) == 14
expect orders_at(1, :sourdough, 100) == 0
expect orders_at(clock.day + last_orders, :croissant, 120) == 19
expect orders_at(last_orders + interval, :croissant, 100) == 0

test "a night has four rounds of early orders, four of middle ones and three of late ones" {
  var batches = [0; 6]
  for time in 0..clock.day {
    for recipe in Recipe.all { batches[Int(recipe)] += orders_at(time, recipe, 100) }
  }

  expect batches == [72, 92, 80, 116, 144, 114]
}
