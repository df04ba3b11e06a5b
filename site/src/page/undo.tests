import json
import test_tabs { BrowserTab, css, open_tab, wait }
import ../floor/floor { Floor }
import ../floor/grid
import ../floor/layout { cell }
import ../looking {
  agree_to_start_over, color_at, draw, draw_cold_oven_belts, expect_forecast, is_rubber, look,
  paused_bakery, reload, run_to, saved_text, saved_with, store, use_tool,
}
import ../saving { Saved }

with test_tabs

// Whether a tap with Look finds nothing on any of these cells.
fn is_bare(tab: BrowserTab, from: (Int, Int), to: (Int, Int)) -> Bool {
  for it in grid.path_between(cell(from.0, from.1), cell(to.0, to.1)) {
    use_tool(tab, "Look", grid.column_of(it), grid.row_of(it))
    if tab.count(css(".subject")) > 0 {
      tab.click("Close")
      return false
    }
  }

  true
}

fn saved_floor(tab: BrowserTab) -> Floor {
  saved = json.decode<Saved>(saved_text(tab) else panic("nothing is saved"))
  (saved.plan else panic("no floor is saved")).built()
}

fn has_first_floor(tab: BrowserTab) -> Bool { saved_floor(tab) == layout.first_floor() }

fn waiting_and_booked(tab: BrowserTab) -> List<Text> { tab.texts(css(".ledger li b"))[..2] }

fn ovens_in_report(tab: BrowserTab) -> Text {
  tab.press("n")
  line = tab.texts(css(".report li"))[2]
  tab.press("n")
  wait(250ms)
  line
}

test "an oven that's undone takes its belts with it, and dawn is as it would have been" {
  set_time_limit(10m)
  tab = paused_bakery()
  expect tab.is_disabled("Undo")
  use_tool(tab, "Oven", 66, 6)
  expect_forecast(tab, "On course to miss 504")
  expect not is_bare(tab, (61, 4), (61, 4)) and not has_first_floor(tab)

  tab.click("Undo")
  expect tab.is_disabled("Undo") and tab.is_focused(css("canvas"))
  expect_forecast(tab, "On course to miss 426")
  expect is_bare(tab, (61, 3), (61, 6)) and is_bare(tab, (66, 6), (72, 6))
  expect not is_bare(tab, (61, 2), (61, 2)) and not is_bare(tab, (73, 6), (73, 6))
  expect has_first_floor(tab) and ovens_in_report(tab) == "Ovens 12 open 69%"
  run_to(tab, "06:00")
  expect tab.texts(css("li.is-missed")) == ["426 missed"]
}

test "the key takes back the last of two belts, and then does nothing" {
  set_time_limit(10m)
  tab = paused_bakery()
  draw(tab, (74, 50), (86, 50))
  with_first = saved_floor(tab)
  draw(tab, (86, 50), (86, 45))
  expect_forecast(tab, "On course to miss 354")

  key = each("ctrl+z", "meta+z")
  tab.press(key)
  expect_forecast(tab, "On course to miss 426")
  before = tab.screen()
  tab.press(key)
  expect tab.screen() == before and saved_floor(tab) == with_first
  expect is_bare(tab, (86, 46), (86, 49))
  expect not is_bare(tab, (86, 50), (86, 50)) and not is_bare(tab, (86, 45), (86, 45))
}

test "the belts that a new one crossed or joined are left whole, with their bookings" {
  set_time_limit(10m)
  tab = paused_bakery()
  for (from, to) in [((50, 19), (50, 23)), ((35, 20), (36, 20))] {
    draw(tab, from, to)
    expect not has_first_floor(tab)
    tab.click("Undo")
    expect has_first_floor(tab) and waiting_and_booked(tab) == ["990", "1,410"]
  }

  expect [19, 21, 23].all(y => is_bare(tab, (50, y), (50, y)))
}

test "tries that change nothing, the report, Traffic and a rush order all leave the step" {
  set_time_limit(10m)
  tab = paused_bakery()
  use_tool(tab, "Oven", 66, 6)
  use_tool(tab, "Oven", 55, 6)
  expect tab.is_visible("There's no room for a new oven there.")
  draw(tab, (54, 2), (58, 2))
  use_tool(tab, "Remove", 1, 1)
  for key in ["n", "t", "4"] { tab.press(key) }
  tab.click("Undo")
  expect has_first_floor(tab) and tab.texts(css(".report li"))[2] == "Ovens 12 open 69%"
}

test "the batches that were to ride an undone belt go back to waiting" {
  set_time_limit(10m)
  tab = paused_bakery()
  draw_cold_oven_belts(tab)
  use_tool(tab, "Look", 66, 26)
  tab.click("Normal speed")
  while tab.texts(css(".clock")) != ["23:55"] { wait(250ms) }
  tab.click("Pause")
  expect waiting_and_booked(tab) == ["642", "1,488"]
  on_card = tab.count(css(".chart button"))

  tab.click("Undo")
  expect tab.texts(css(".clock")) == ["23:55"] and waiting_and_booked(tab) == ["786", "1,344"]
  expect tab.count(css(".chart button")) == on_card - 6
  expect tab.texts(css(".door")) == ["Needs a belt out"]
  expect is_bare(tab, (70, 27), (70, 29)) and not is_bare(tab, (61, 24), (61, 24))
}

test "the step keeps through dawn and dusk" {
  set_time_limit(10m)
  tab = paused_bakery()
  draw(tab, (58, 2), (66, 2))
  run_to(tab, "06:00")
  run_to(tab, "22:00")
  before = tab.texts(css("hgroup, .clock, .ledger li"))
  tab.click("Undo")
  expect tab.has_text(css("hgroup"), "Night 2")
  expect tab.texts(css("hgroup, .clock, .ledger li")) == before
  expect is_bare(tab, (62, 2), (66, 2)) and has_first_floor(tab)
  expect [58, 59, 60, 61].all(x => not is_bare(tab, (x, 2), (x, 2)))
}

test "an undo is saved, and Remove, a reload, Start over and another tab each end the step" {
  set_time_limit(10m)
  tab = paused_bakery()
  use_tool(tab, "Oven", 66, 6)
  tab.click("Undo")
  reload(tab)
  tab.click("Pause")
  expect tab.has_text(css("hgroup"), "Night 1") and tab.texts(css(".clock")) == ["21:00"]
  expect ovens_in_report(tab) == "Ovens 12 open 0%"

  wait(500ms)
  use_tool(tab, "Oven", 66, 6)
  expect tab.is_enabled("Undo")
  match each(0..4) {
    0 => use_tool(tab, "Remove", 66, 26)
    1 => tab.reload()
    2 => agree_to_start_over(tab)
    else => {
      other = paused_bakery()
      expect tab.is_enabled("Undo")
      draw(other, (74, 50), (86, 50))
      wait(500ms)
    }
  }

  expect tab.is_disabled("Undo")
}

test "another tab follows an undo" {
  set_time_limit(10m)
  (tab, other) = (paused_bakery(), paused_bakery())
  use_tool(tab, "Oven", 66, 6)
  wait(500ms)
  expect ovens_in_report(other) == "Ovens 13 open 0%" and other.is_disabled("Undo")
  tab.click("Undo")
  wait(500ms)
  expect ovens_in_report(other) == "Ovens 12 open 0%"
  expect tab.texts(css(".clock")) == ["23:45"]
}

test "an undo in a tab that has missed another's change doesn't write over that" {
  set_time_limit(2m)
  tab = open_tab("/")
  for key in ["m", "left", "enter"] { tab.press(key) }
  var floor = saved_floor(tab)
  floor.lay_belt([cell(0, 0), cell(1, 0)])
  store(tab, saved_with(floor), is_heard: false)
  tab.click("Undo")
  wait(1s)
  expect saved_floor(tab) == floor and tab.is_disabled("Undo")
  expect tab.has_text(css(".toasts"), "The floor was changed in another tab")
}

test "the help lists Undo with its key" {
  tab = open_tab("/")
  tab.click("Help")
  sheet = tab.texts(css(".shortcuts dt, .shortcuts dd"))
  expect sheet.find("Undo") is some(at) and sheet[at + 1] == "Ctrl Z"
}

test "a join that mixed dough is counting on is drawn taped off, and goes once that has passed" {
  set_time_limit(10m)
  tab = paused_bakery()
  draw(tab, (61, 23), (61, 26))
  draw(tab, (70, 26), (70, 30))
  unjoined = saved_floor(tab)
  draw(tab, (61, 22), (61, 23))
  run_to(tab, "00:15")
  look(tab)
  expect not shows_tape(tab)

  tab.click("Undo")
  look(tab)
  expect shows_tape(tab) and saved_floor(tab) == unjoined
  expect tab.texts(css(".door")) == ["Needs a belt in"]

  run_to(tab, "02:00")
  look(tab)
  expect not shows_tape(tab) and not is_rubber(color_at(tab, 61.5, 23.0))
}

// The tape's stripes are slanted, and one crosses the join between (61, 22) and (61, 23) here.
fn shows_tape(tab: BrowserTab) -> Bool {
  color = color_at(tab, 61.75, 23.25)
  color.r > color.b + 40
}
