import random
import test_tabs { BrowserTab, css, wait }
import ../floor/layout
import ../looking {
  dismiss_notices, draw, expect_dusk, heading, paused_bakery, run_to, saved_text, use_tool,
}

with test_tabs

test "after an oven has gone, a try that changes nothing leaves another tab's night alone" {
  set_time_limit(10m)
  first = paused_bakery()
  use_tool(first, "Remove", 44, 6)
  run_to(first, "02:00")
  second = paused_bakery()
  run_to(second, "23:00")
  second.click("Sourdough")
  wait(5s)

  for attempt in 0..3 {
    match attempt {
      0 => use_tool(first, "Oven", 55, 6)
      1 => draw(first, (54, 2), (58, 2))
      else => use_tool(first, "Remove", 1, 1)
    }

    wait(500ms)
    expect heading(second) == "Night 1, 23:00, 4,554"
    expect second.count(css(".rushed")) == 1 and second.count(css(".toast")) == 0
  }

  use_tool(first, "Oven", 66, 6)
  wait(500ms)
  expect_dusk(second, 1, "876")
}

// Changes the floor somewhere in its southern half, once no notice is in the way.
fn change_at_random(tab: BrowserTab, edit rng: random.Rng) {
  dismiss_notices(tab)
  (x, y) = (10 + rng.below(80), 28 + rng.below(20))
  stations = layout.first_floor().stations.values().filter(it => it.top > 25 and it.stage != :ship)
  station = stations[rng.below(stations.size)]
  match rng.below(6) {
    0 => draw(tab, (x, y), (x + rng.below(9), y + rng.below(4)))
    1 => use_tool(tab, "Oven", 55, 46)
    2 => tab.press("ctrl+z")
    3 => for dx in 0..3 { use_tool(tab, "Remove", 35 + dx, y) }
    else => use_tool(tab, "Remove", station.left, station.top)
  }
}

// Another tab hears only what's saved.
test "whatever was done earlier, a try that changes nothing saves nothing" {
  set_time_limit(10m)
  tab = paused_bakery()
  var rng = random.new(each(0..3)), saves = Set<Text?>()
  for hour in ["01:00", "02:00", "03:00", "04:00", "05:00", "06:00"] {
    tab.set_storage_full(rng.below(4) == 0)
    for _ in 0..2 { change_at_random(tab, edit rng) }
    tab.set_storage_full(false)
    run_to(tab, hour)

    before = saved_text(tab)
    saves.add(before)
    use_tool(tab, ["Oven", "Room", "Spiral"][rng.below(3)], 0, 0)
    draw(tab, (54, 2), (58, 2))
    draw(tab, (58, 2), (54, 2))
    for (x, y) in [(1, 1), (9, 6), (98, 5)] { use_tool(tab, "Remove", x, y) }
    is_as_before = saved_text(tab) == before
    expect is_as_before
  }

  expect saves.size >= 3
}
