import test_tabs { css, wait }
import ../looking {
  color_at, drag, drag_tool, draw, draw_cold_oven_belts, is_rubber, large_window, look, open_bakery,
  paused_bakery, point_at, saved_text, tap_floor, use_tool,
}

with test_tabs

test "drawing its two belts lights the cold oven" {
  set_time_limit(10m)
  tab = open_bakery()
  wait(500ms)
  expect tab.texts(css(".door")) == ["Needs a belt in", "Needs a belt out"]

  draw(tab, (61, 22), (61, 26))
  expect tab.texts(css(".door")) == ["Needs a belt out"]

  // The tool is still in hand.
  drag(tab, (68.5, 26.5), (70.5, 30.5))
  expect tab.count(css(".door")) == 0

  wait(16s)
  look(tab)
  expect is_rubber(color_at(tab, 61.5, 24.5)) and is_rubber(color_at(tab, 70.5, 28.5))
  fire = color_at(tab, 62.4, 28.5)
  expect fire.r > fire.b + 60 and fire.r > 150
}

test "an oven is previewed, built with its belts, and removed" {
  set_time_limit(10m)
  tab = paused_bakery()
  use_tool(tab, "Oven", 19, 16)
  expect tab.is_visible("There's no room for a new oven there.")

  point_at(tab, 55.5, 46.5)
  look(tab)
  feeder = color_at(tab, 50.5, 44.5)
  expect feeder.g > feeder.r + 60

  tap_floor(tab, 55.5, 46.5)
  look(tab)
  expect color_at(tab, 51.5, 48.5).r < 100 and is_rubber(color_at(tab, 50.5, 44.5))

  use_tool(tab, "Remove", 55, 46)
  drag_tool(tab, "Remove", (50, 43), (50, 45))
  look(tab)
  expect color_at(tab, 51.5, 48.5).r > 180 and color_at(tab, 50.5, 44.5).r > 180
}

test "a belt that's drawn against one that's taped off isn't dropped in silence" {
  set_time_limit(10m)
  tab = open_bakery()
  wait(500ms)
  drag_tool(tab, "Remove", (40, 2), (48, 2))
  draw(tab, (44, 0), (48, 0))
  expect tab.count(css(".toast")) == 0
  draw(tab, (48, 2), (40, 2))
  expect tab.is_visible(
    "Part of that wasn't laid, since a belt runs the other way. Remove that one, and draw again once it's gone."
  )
}

test "with three more ovens, the word at dawn is that none was missed" {
  set_time_limit(10m)
  tab = paused_bakery()
  draw_cold_oven_belts(tab)
  for y in [26, 46] { use_tool(tab, "Oven", 55, y) }

  tab.click("Ten times as fast")
  wait(29s)
  expect tab.is_visible(
    "Dawn. 10,632 pieces are on their way, and none was missed. Tomorrow's orders will be larger."
  )
}

test "a dock can't be removed, and its card is its van's" {
  set_time_limit(5m)
  tab = paused_bakery(size: large_window)
  use_tool(tab, "Remove", 98, 5)
  expect tab.texts(css(".toast")) == ["The docks are part of the building. ×"]
  expect saved_text(tab) is none

  use_tool(tab, "Look", 98, 4)
  expect tab.texts(css(".subject h2, .subject .muted, .subject .busy"))
    == ["Van", "22 batches booked", "15% busy in the last hour"]
}
