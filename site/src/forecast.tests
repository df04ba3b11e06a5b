import tasks
import ./bakeries { draw_belt, first_visit_bakery, join_cold_oven, moving_the_spirals }
import ./bakery { Night }
import ./floor/grid
import ./floor/layout { cell }
import ./floor/samples { has_whole_journey, random_floor, rides_on }
import ./floor/station { Station }

type Change = nothing | new_oven | bypass | cold_oven | croissants | no_mixers

fn changed(change: Change) -> Bakery {
  var bakery = first_visit_bakery()
  match change {
    :nothing => {}
    :new_oven => _ = bakery.build(Station.centered(:bake, 66, 6))
    :bypass => {
      draw_belt(edit bakery, (74, 50), (86, 50))
      draw_belt(edit bakery, (86, 50), (86, 45))
    }
    :cold_oven => join_cold_oven(edit bakery)
    :croissants => _ = bakery.rush(:croissant)
    :no_mixers => for id in bakery.floor.open_stations(:mix) { bakery.set_closed(id, true) }
  }

  bakery
}

table total_after(change: Change) -> Int {
  :nothing    => 426
  :new_oven   => 504
  :bypass     => 354
  :cold_oven  => 0
  :croissants => 774
  :no_mixers  => 7440
}

test "the forecast is the same at every hour of the night, and is what dawn brings" {
  set_time_limit(120s)
  change = Change.all[each(0..Change.all.size)]
  var bakery = changed(change)
  forecast = forecast_of(bakery)
  expect forecast.total() == total_after(change)
  for time in [4 * clock.hour + 1, 7 * clock.hour, clock.night_length - 1, clock.night_length] {
    bakery.run_until(time)
    expect forecast_of(bakery) == forecast
  }

  for recipe in Recipe.all {
    expect forecast.pieces(recipe) == bakery.tonight(recipe).missed * recipe.pieces()
  }
}

test "the cold oven's belts can leave 48 short if they come a minute later, as the README says" {
  set_time_limit(120s)
  var bakery = first_visit_bakery()
  bakery.run_until(bakery.now() + clock.minute + 1)
  join_cold_oven(edit bakery)
  expect clock.time_of_day(bakery.now()) == "23:46" and forecast_of(bakery).total() == 48
}

expect Shortfall { counts: [0, 54, 0, 12, 168, 192] }.shortest() == :swirl
expect Shortfall { counts: [6, 72, 72, 0, 72, 24] }.shortest() == :baguette

// ## Floors on which nothing can be baked

// A test counts steps in place of time, so this is the same on any machine. The first floor's
// forecast uses more than half of the limit.
fn quick_forecast(bakery: Bakery) -> Int {
  tasks.isolated(limits: tasks.Limits { cpu: :total(2s) }, () => forecast_of(bakery).total())
}

test "when no spiral leads to a dock, the forecast is as quick as the first floor's" {
  set_time_limit(120s)
  expect quick_forecast(first_visit_bakery()) == 426
  expect quick_forecast(moving_the_spirals(has_more_belts: each(true, false))) == 7440
}

test "on any floor that gives no recipe a whole journey, a whole night's forecast is as quick" {
  set_time_limit(300s)
  var tried = 0
  for seed in 0..90 {
    var floor = random_floor(seed)

    // The first few have all their stations, and are cut from north to south.
    if [10, 13, 34, 37, 72, 75].get(seed) is some(x) {
      floor = layout.first_floor()
      for it in grid.path_between(cell(x, 0), cell(x, 52)) { floor.close_belt(it) }
    }

    rides = rides_on(floor)
    if Recipe.all.any(recipe => has_whole_journey(floor, rides, recipe)) { continue }
    expect quick_forecast(Bakery.at_dusk(floor, Night {})) == 10_632
    tried += 1
  }

  expect tried >= 20
}
