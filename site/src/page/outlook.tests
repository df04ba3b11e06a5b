import test_tabs { becomes_true, css, open_tab, wait }
import ../floor/layout
import ../looking {
  agree_to_start_over, draw, expect_forecast, forecast_shown, paused_bakery, run_to, saved_text,
  saved_with, store,
}

with test_tabs

test "a first visit is on course to miss 426, and finding that out moves and saves nothing" {
  set_time_limit(2m)
  tab = open_tab("/")
  before = tab.texts(css("hgroup, .clock, .ledger li"))
  expect_forecast(tab, "On course to miss 426")
  expect tab.texts(css("hgroup, .clock, .ledger li")) == before
  expect saved_text(tab) is none
  tab.reload()
  expect tab.texts(css("hgroup, .clock, .ledger li")) == before
}

test "a belt round the crowded corner brings the forecast down to 354" {
  set_time_limit(10m)
  tab = paused_bakery()
  draw(tab, (74, 50), (86, 50))
  draw(tab, (86, 50), (86, 45))
  expect_forecast(tab, "On course to miss 354")
}

test "the forecast stays as the clock runs, gives way at dawn, and is found afresh at dusk" {
  set_time_limit(10m)
  tab = paused_bakery()
  always(() => forecast_shown(tab) == "On course to miss 426", () => run_to(tab, "05:45"))
  run_to(tab, "06:00")
  expect forecast_shown(tab) == "Night's report"

  tab.click("Ten times as fast")
  always(
    () => forecast_shown(tab) is "Night's report" | "Working it out" | "On course to miss 204",
    () => {
      expect becomes_true(20s, () => forecast_shown(tab) == "On course to miss 204")
    },
  )
  expect tab.has_text(css("hgroup"), "Night 2")
}

test "an answer that was asked for before a change is never shown after it" {
  set_time_limit(2m)
  tab = open_tab("/")

  // These are before the worker is asked, while it works, and after it has answered.
  wait(each(50ms, 105ms, 200ms))
  tab.press("4")
  expect_forecast(tab, "On course to miss 774")
}

test "another tab's change to the floor, and then a Start over, each bring a new forecast" {
  set_time_limit(2m)
  tab = open_tab("/")
  expect_forecast(tab, "On course to miss 426")

  var floor = layout.first_floor()
  for id in floor.open_stations(:bake) { floor.remove_station(id) }
  store(tab, saved_with(floor))
  expect_forecast(tab, "On course to miss 10,632")

  agree_to_start_over(tab)
  expect_forecast(tab, "On course to miss 426")
}
