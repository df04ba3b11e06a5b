import test_tabs { TestColor, css, open_tab }
import ../bakeries { first_visit_bakery }
import ../looking { color_at, draw, is_rubber, look, paused_bakery, tray_color }

with test_tabs

test "the button and T each turn Traffic on and off, and it isn't saved" {
  tab = open_tab("/")
  expect tab.attribute("Traffic", "aria-pressed") == "false" and tab.count(css(".legend")) == 0
  tab.click("Traffic")
  expect tab.attribute("Traffic", "aria-pressed") == "true"
  expect tab.texts(css(".legend li")) == ["Quiet, below 40%", "Busy, from 40%", "Crowded, from 70%"]
  tab.press("t")
  expect tab.count(css(".legend")) == 0

  for key in ["t", "n"] { tab.press(key) }
  expect tab.count(css(".legend, .report")) == 2
  tab.reload()
  expect tab.count(css(".legend, .report")) == 0
}

fn lightness(color: TestColor) -> Int { (2 * color.r + 7 * color.g + color.b) / 10 }

// Each has a hue and a band of lightness to itself.
fn tint_of(color: TestColor) -> Crowding? {
  if color.b > color.r + 15 and lightness(color) > 165 { return :quiet }
  if color.r > color.b + 120 and 105 < lightness(color) < 160 { return :busy }
  if color.r > color.g + 80 and lightness(color) < 70 { return :crowded }
  none
}

test "Traffic tints ovens and belts by their figures, and trays and tools are as before" {
  set_time_limit(10m)
  bakery = first_visit_bakery()
  rising = bakery.schedule.batches.values()
      .first_where(it => it.recipe == :sourdough and 510 < it.step(:rise).to < 570)
    else panic("none is rising")
  tab = paused_bakery()
  look(tab)
  dough = tray_color(tab, bakery, rising, 495.0)
  tab.press("t")
  look(tab)

  // These are just inside the east walls of the ovens at (55, 6), (44, 6), (66, 16) and (66, 26).
  expect [(58.4, 5.3), (47.4, 5.3), (69.4, 15.3), (69.4, 25.3)].map(
    ((x, y)) => tint_of(color_at(tab, x, y))
  ) == [some(:crowded), some(:busy), some(:quiet), some(:quiet)]

  // A tray is on the busiest cell, so its tint shows at its corner.
  expect tint_of(color_at(tab, 75.15, 39.85)) == some(:crowded)
  expect tint_of(color_at(tab, 44.5, 32.5)) == some(:busy)
  expect tint_of(color_at(tab, 57.5, 2.5)) == some(:quiet)
  expect tray_color(tab, bakery, rising, 495.0) == dough

  draw(tab, (61, 22), (61, 26))
  expect tab.texts(css(".door")) == ["Needs a belt out"]
  look(tab)
  expect tint_of(color_at(tab, 61.5, 24.5)) == some(:quiet)
  tab.press("t")
  look(tab)
  expect is_rubber(color_at(tab, 61.5, 24.5))
}
