import ../rules/samples { in_shared_oven }
import ./lines { one_line, oven }

// Milk buns keep the oven too busy for sourdough before `free`. The last of them bake for 45 ticks
// and take 6 to leave, and then the oven takes 18 to heat.
fn busy_until(free: Int, is_rush: Bool = true) -> Schedule {
  var schedule = Schedule()
  for line in 1..=3 {
    var buns = Batch { ..in_shared_oven(:milk_bun, free - 69 - 100 * (line - 1), line), is_rush }
    buns.steps[2].station = oven
    _ = schedule.rush(buns)
  }

  schedule
}

fn rush_bakes_at(schedule: Schedule) -> Size? {
  propose_rush(schedule, one_line(), :sourdough)?.step(:bake).from
}

test "a rush order waits two and a half hours for an oven, and not a tick more" {
  expect rush_bakes_at(busy_until(450)) == 450
  expect rush_bakes_at(busy_until(451)) is none
}

test "a rush order's wait is counted from when it's placed" {
  var schedule = busy_until(451)
  schedule.tick()
  expect rush_bakes_at(schedule) == 451
}

test "a rush order doesn't wait for standing orders that aren't mixed" {
  with_oven_empty = rush_bakes_at(Schedule()) else panic("refused")
  expect rush_bakes_at(busy_until(451, is_rush: false)) == with_oven_empty
}
