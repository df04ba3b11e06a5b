import json
import test_tabs { BrowserTab, becomes_true, css, open_tab, wait }
import ../floor/layout
import ../floor/plan { plan_of }
import ../looking { drag, paused_bakery, run_to }

with test_tabs

fn shown(tab: BrowserTab) -> Text { tab.texts(css(".forecast"))[0] }

// Expects the top bar to go from "Working it out" straight to this.
fn expect_to_become(tab: BrowserTab, wanted: Str) {
  expect shown(tab) == "Working it out"
  expect becomes_true(1s, () => shown(tab) != "Working it out")
  expect shown(tab) == wanted
}

test "a first visit is on course to miss 426, and finding that out moves and saves nothing" {
  set_time_limit(2m)
  tab = open_tab("/")
  before = tab.texts(css("hgroup, .clock, .ledger li"))
  expect_to_become(tab, "On course to miss 426")
  expect tab.texts(css("hgroup, .clock, .ledger li")) == before
  expect tab.stored(:unsent, "floor") is none
  tab.reload()
  expect tab.texts(css("hgroup, .clock, .ledger li")) == before
}

test "a belt round the crowded corner brings the forecast down to 354" {
  set_time_limit(10m)
  tab = paused_bakery()
  tab.click("Belt")
  drag(tab, (74.5, 50.5), (86.5, 50.5))
  drag(tab, (86.5, 50.5), (86.5, 45.5))
  expect_to_become(tab, "On course to miss 354")
}

test "the forecast stays as the clock runs, gives way at dawn, and is found afresh at dusk" {
  set_time_limit(10m)
  tab = paused_bakery()
  always(() => shown(tab) == "On course to miss 426", () => run_to(tab, "05:45"))
  run_to(tab, "06:00")
  expect shown(tab) == "Night's report"

  tab.click("Ten times as fast")
  always(
    () => shown(tab) is "Night's report" | "Working it out" | "On course to miss 204",
    () => {
      expect becomes_true(20s, () => shown(tab) == "On course to miss 204")
    },
  )
  expect tab.has_text(css("hgroup"), "Night 2")
}

test "an answer that was asked for before a change is never shown after it" {
  set_time_limit(2m)
  tab = open_tab("/")

  // These are before the worker is asked, while it works, and after it has answered.
  wait(each(50ms, 105ms, 200ms))
  tab.press("4")
  expect_to_become(tab, "On course to miss 774")
}

test "another tab's change to the floor, and then a Start over, each bring a new forecast" {
  set_time_limit(2m)
  tab = open_tab("/")
  expect_to_become(tab, "On course to miss 426")

  var floor = layout.first_floor()
  for id in floor.open_stations(:bake) { floor.remove_station(id) }
  tab.store(:unsent, "floor", "\{\"plan\":{json.encode(plan_of(floor))}}")
  expect_to_become(tab, "On course to miss 10,632")

  for label in ["Help", "Start over", "Go back to the first floor"] { tab.click(label) }
  expect_to_become(tab, "On course to miss 426")
}
