import test_tabs { open_tab, wait }
import ./looking { color_at, drag, is_cream, is_rubber, look, open_bakery }

with test_tabs

test "belts are drawn on a cream floor, and dragging moves the view" {
  set_time_limit(120s)
  tab = open_bakery()
  look(tab)
  expect is_rubber(color_at(tab, 57.5, 2.5))
  expect is_cream(color_at(tab, 66.5, 5.5))

  drag(tab, (50.0, 20.0), (59.0, 23.0))
  look(tab)
  expect is_rubber(color_at(tab, 66.5, 5.5))
}

test "a browser with no GPU is told so" {
  tab = open_tab("/")
  wait(1s)
  expect tab.is_visible("This page needs a browser that has WebGPU.")
}
