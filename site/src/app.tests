import test_tabs { open_tab, wait }
import ./looking { color_at, drag, is_cream, is_rubber, look, open_bakery }

with test_tabs

test "belts are drawn on a cream floor, and dragging moves the view" {
  set_time_limit(120s)
  tab = open_bakery()
  look(tab)
  expect is_rubber(color_at(tab, 57.5, 2.5))
  expect is_cream(color_at(tab, 66.5, 5.5))

  drag(tab, (50.0, 20.0), (59.0, 23.0))
  look(tab)
  expect is_rubber(color_at(tab, 66.5, 5.5))
}

test "each kind of station is drawn in its place, and only an oven that has work is alight" {
  set_time_limit(120s)
  tab = open_bakery()
  look(tab)
  (mixer, room) = (color_at(tab, 8.3, 5.7), color_at(tab, 15.5, 2.6))
  expect mixer.g > mixer.r + 40 and mixer.g > 130
  expect room.g > room.r + 15 and room.g < 130

  (lit, cold) = (color_at(tab, 40.5, 8.5), color_at(tab, 62.5, 28.5))
  expect lit.r > lit.b + 60 and lit.r > 150
  expect cold.r < 100

  spiral = color_at(tab, 91.5, 1.1)
  expect spiral.b > spiral.r + 20 and spiral.b > 150
}

test "a browser with no GPU is told so" {
  tab = open_tab("/")
  wait(1s)
  expect tab.is_visible("This page needs a browser that has WebGPU.")
}
