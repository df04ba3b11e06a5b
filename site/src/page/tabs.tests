import json
import random
import test_tabs { BrowserTab, becomes_true, css, open_tab, wait }
import ../bakery { Night }
import ../floor/floor { Floor }
import ../floor/station { Station }
import ../looking {
  agree_to_start_over, close_up, door_labels, draw_cold_oven_belts, expect_dusk, heading,
  large_window, open_bakery, paused_bakery, reload, reload_with, run_to, saved_text, saved_with,
  store, use_tool,
}
import ./tools { Tool }

with test_tabs

// ## Floors

// A mixer in the middle of the floor is far from any room, so it adds a third loose door.
fn add_mixer(tab: BrowserTab) {
  for key in ["m", "left", "enter"] { tab.press(key) }
  expect door_labels(tab).size == 3
}

test "a station that's been added is still there after a reload" {
  set_time_limit(2m)
  tab = open_tab("/")
  add_mixer(tab)
  tab.reload()
  expect door_labels(tab).size == 3
}

// Where the labels of the loose doors are, which depends on all the belts and stations. Only six
// are shown, so with that many they may be any six.
fn loose_doors(tab: BrowserTab) -> Set<Text>? {
  labels = close_up(tab, () => tab.bounding_boxes(css(".door")))
  if labels.size == 6 { none } else { Set.of(labels.map(box => "{box.x} {box.y}")) }
}

test "whichever tool was used last, a reload leaves the floor as it was" {
  set_time_limit(10m)
  tab = open_tab("/")
  var rng = random.new(1), changes = 0, before = loose_doors(tab)
  for turn in 0..4 * Tool.all.size {
    tab.press(Tool.all[turn % Tool.all.size].shortcut)
    for _ in 0..2 {
      for _ in 0..5 {
        tab.press(["", "shift+"][rng.below(2)] + ["left", "right", "up", "down"][rng.below(4)])
      }

      tab.press("enter")
    }

    after = loose_doors(tab)
    if after != before { changes += 1 }
    tab.reload()
    expect loose_doors(tab) == after
    before = after
  }

  expect changes >= 2
}

test "two tabs build on each other's belts and removals" {
  set_time_limit(5m)
  (first, second) = (open_tab("/"), open_tab("/"))
  add_mixer(first)
  wait(1s)

  // This belt goes from the cold oven to the one that takes bread away.
  for key in [
    "b", "shift+right", "shift+right", "enter", "shift+right", "right", "shift+down", "up", "enter",
  ] {
    second.press(key)
  }

  wait(1s)
  expect door_labels(first) == ["Needs a belt out", "Needs a belt in"]

  for key in ["x", "enter"] { first.press(key) }
  wait(1s)
  expect door_labels(second) == ["Needs a belt in"]

  for key in ["x", "up", "enter", "enter"] { second.press(key) }
  wait(1s)
  expect door_labels(first) == ["Needs a belt in", "Needs a belt out"]
}

test "a saved floor opens at dusk, until the person agrees to start over" {
  set_time_limit(2m)
  tab = open_tab("/")
  add_mixer(tab)
  for label in ["Help", "Start over", "Cancel"] { tab.click(label) }
  tab.reload()
  expect door_labels(tab).size == 3 and tab.texts(css(".clock")) == ["21:00"]

  agree_to_start_over(tab)
  expect door_labels(tab).size == 2
  tab.reload()
  expect door_labels(tab).size == 2 and tab.texts(css(".clock")) == ["23:45"]
}

test "a save that can't be read opens as a first visit does" {
  set_time_limit(5m)
  tab = paused_bakery(size: large_window)

  // The second has a belt that starts off the floor.
  text = each("nonsense", `{"plan":{"sites":[],"links":[{"from":5300,"to":5200}]}}`)
  tab.store(:unsent, "floor", text, is_heard: false)
  reload(tab)
  tab.click("Pause")
  expect becomes_true(1s, () => tab.is_visible("On course to miss 426"))
  expect heading(tab) == "Night 1, 23:45, 5,592" and tab.count(css(".toast")) == 0
}

// ## Nights

// Fills the first night's orders, by giving the cold oven its belts at 23:45.
fn win_first_night() -> BrowserTab {
  tab = paused_bakery()
  draw_cold_oven_belts(tab)
  run_to(tab, "06:05")
  expect tab.has_text(css(".toast"), "none was missed")
  tab
}

test "a night with pieces missed is settled at dawn, even on a floor that's never been changed" {
  set_time_limit(10m)
  tab = open_bakery()
  run_to(tab, "05:55")
  reload(tab)
  expect heading(tab) == "Night 1, 23:45, 5,592"

  run_to(tab, "06:05")
  expect tab.texts(css("li.is-missed")) == ["426 missed"]
  reload(tab)
  expect_dusk(tab, 2, "876")
}

test "orders that grew are kept through any reloads, and a rush order isn't" {
  set_time_limit(10m)
  tab = win_first_night()
  for _ in 0..3 {
    reload(tab)
    expect_dusk(tab, 2, "972")
    expect tab.count(css(".door")) == 0
  }

  run_to(tab, "23:00")
  tab.click("Sourdough")
  expect tab.count(css(".rushed")) == 1
  reload(tab)
  expect_dusk(tab, 2, "972")
  expect tab.count(css(".rushed")) == 0
}

test "a dawn in one tab leaves another alone, and a change to the floor brings the later night" {
  set_time_limit(10m)
  (first, second) = (open_bakery(), open_bakery())
  second.click("Pause")
  expect becomes_true(1s, () => second.is_visible("On course to miss 426"))
  paused = second.screen()
  run_to(first, "06:05")
  expect second.screen() == paused

  wait(500ms)
  add_mixer(second)
  wait(500ms)
  expect heading(second) == "Night 1, 23:45, 5,592"
  expect_dusk(first, 2, "876")
  reload(second)
  expect_dusk(second, 2, "876")
  second.click("Pause")
  wait(500ms)
  expect door_labels(first).size == 3 and door_labels(second).size == 3
}

test "a floor that was saved with no night opens on night 1" {
  set_time_limit(2m)
  tab = open_tab("/")

  // This is the text that the page saved before it kept nights.
  old_text = "\{\"plan\":{json.encode(plan_of(floor_with_mixer()))}}"
  tab.store(:unsent, "floor", old_text, is_heard: false)
  tab.reload()
  expect_dusk(tab, 1, "876")
  expect door_labels(tab).size == 3
}

fn floor_with_mixer() -> Floor {
  var floor = layout.first_floor()
  _ = floor.add(Station.centered(:mix, 53, 26)) else panic("there's no room")
  floor
}

test "Start over goes back to night 1, the usual orders and the first floor" {
  set_time_limit(10m)
  tab = win_first_night()
  reload(tab)
  tab.click("Pause")
  agree_to_start_over(tab)
  for _ in 0..2 {
    expect heading(tab) == "Night 1, 23:45, 5,592"
    expect door_labels(tab) == ["Needs a belt in", "Needs a belt out"]
    reload(tab)
  }
}

// The first floor on a later night.
fn saved_on(index: Size, demand_percent: Size) -> Saved {
  var it = Saved()
  it.keep_night(0, Night { index, demand_percent }, Moment.epoch())
  it
}

test "Start over reaches every tab each time, even if the floor has never been changed" {
  set_time_limit(2m)
  first = open_tab("/")
  reload_with(first, saved_on(2, 120))
  second = open_tab("/")
  expect_dusk(second, 3, "1,038")
  for (asker, other) in [(first, second), (second, first), (second, first)] {
    other.click("Sourdough")
    agree_to_start_over(asker)
    wait(1s)
    expect heading(first) == "Night 1, 23:45, 5,592" and heading(second) == heading(first)
  }
}

test "a Start over brings a notice in the other tab, and none in its own" {
  set_time_limit(5m)
  first = paused_bakery(size: large_window)
  use_tool(first, "Oven", 66, 6)
  second = paused_bakery(size: large_window)
  expect_dusk(second, 1, "876")
  agree_to_start_over(first)
  wait(500ms)
  expect heading(second) == "Night 1, 23:45, 5,592"
  expect second.texts(css(".toast"))
    == ["You started over in another tab, so it's the first night again. ×"]
  expect first.count(css(".toast")) == 0
}

test "a tab that slept through a Start over doesn't bring back its nights or its floor" {
  set_time_limit(10m)
  tab = open_bakery()
  reload_with(tab, saved_on(4, 100))
  var fresh = saved_on(4, 100)
  fresh.start_over()
  store(tab, fresh, is_heard: false)
  if each(true, false) {
    tab.click("Ten times as fast")
    expect becomes_true(1m, () => heading(tab).starts_with("Night 1,"))
  } else {
    for key in ["m", "left", "enter"] { tab.press(key) }
    wait(250ms)
    expect heading(tab) == "Night 1, 23:45, 5,592"
  }

  expect saved_text(tab) == json.encode(fresh)
}

test "a dawn and a change to the floor that its tab hadn't heard of are both kept" {
  set_time_limit(10m)
  tab = open_bakery()
  store(tab, saved_with(floor_with_mixer()), is_heard: false)
  tab.click("Ten times as fast")
  expect becomes_true(35s, () => heading(tab).starts_with("Night 2,"))
  expect tab.has_text(css(".toasts"), "The floor was changed in another tab")
  reload(tab)
  expect_dusk(tab, 2, "876")
  tab.click("Pause")
  wait(500ms)
  expect door_labels(tab).size == 3
}

// A browser has no lock on its storage, so a tab may write over what it hasn't seen yet.
test "a night that another tab's save has written over is saved again" {
  set_time_limit(2m)
  tab = open_tab("/")
  reload_with(tab, saved_on(2, 120))
  store(tab, each(saved_with(floor_with_mixer()), saved_on(1, 110)))
  wait(1s)
  expect_dusk(tab, 3, "1,038")
  tab.reload()
  expect_dusk(tab, 3, "1,038")
}

test "tabs that reach dawn together grow the orders once" {
  set_time_limit(10m)
  first = open_bakery()
  reload_with(first, saved_on(1, 20))
  second = open_bakery()
  for tab in [first, second] { tab.click("Ten times as fast") }
  wait(41s)
  for tab in [first, second] { expect tab.has_text(css(".toast"), "none was missed") }

  // At 30%, there are 4, 3, 4, 2, 3 and 2 batches.
  for tab in [first, second] {
    reload(tab)
    expect_dusk(tab, 3, "270")
  }
}

test "a tab that changes a floor that's out of date shows the one that's saved" {
  set_time_limit(2m)
  tab = open_tab("/")
  store(tab, saved_with(floor_with_mixer()), is_heard: false)
  for key in ["x", "shift+right", "shift+right", "enter"] { tab.press(key) }
  wait(1s)
  shown = door_labels(tab)
  tab.reload()
  expect door_labels(tab) == shown
}

test "a dawn that a crash had taken comes back after the page opens, and the page follows it" {
  set_time_limit(2m)
  tab = open_tab("/")
  reload_with(tab, saved_on(1, 110))
  expect_dusk(tab, 2, "972")
  store(tab, saved_on(2, 120))
  wait(250ms)
  expect_dusk(tab, 3, "1,038")

  // A dawn that's newer than the page is another tab's, however late the news of it is.
  var later = saved_on(2, 120)
  later.keep_night(0, Night { index: 3, demand_percent: 130 }, Clock.now())
  wait(10s)
  store(tab, later)
  wait(250ms)
  expect_dusk(tab, 3, "1,038")
}
