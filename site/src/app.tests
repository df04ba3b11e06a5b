import shading { vec2 }
import test_tabs { BrowserTab, becomes_true, css, open_tab, wait }
import ./bakeries { first_visit_bakery }
import ./drawing/trays { trays_of }
import ./ledger { ledger_of }
import ./looking {
  color_at, drag, draw_cold_oven_belts, heading, is_cream, is_rubber, large_window, look,
  open_bakery, tray_color,
}
import ./rules/clock
import ./rules/recipes { Recipe }

with test_tabs

const readme: Str = embed "../../README.md"

// Expects the page to show these words, and the README to quote them.
fn expect_as_quoted(tab: BrowserTab, words: Str) {
  expect becomes_true(1s, () => tab.is_visible(words))
  expect readme.words().list().join(" ").contains("\"{words}\"")
}

test "the README's first night goes as it says, however long the reader takes to pause" {
  set_time_limit(10m)
  tab = open_bakery(size: large_window)
  wait(each(1250ms, 20s))
  for key in ["p", "?"] { tab.press(key) }
  for label in ["Start over", "Go back to the first floor"] {
    expect_as_quoted(tab, label)
    tab.click(label)
  }

  for words in ["On course to miss 426", "Needs a belt in", "Needs a belt out"] {
    expect_as_quoted(tab, words)
  }

  expect heading(tab) == "Night 1, 23:45, 5,592"
  draw_cold_oven_belts(tab)
  expect_as_quoted(tab, "On course to fill every order")
  tab.click("Ten times as fast")
  wait(29s)
  expect_as_quoted(
    tab,
    "Dawn. 10,632 pieces are on their way, and none was missed. Tomorrow's orders will be larger.",
  )
}

test "belts are drawn on a cream floor, and dragging moves the view" {
  set_time_limit(10m)
  tab = open_bakery()
  look(tab)
  expect is_rubber(color_at(tab, 57.5, 2.5))
  expect is_cream(color_at(tab, 66.5, 5.5))

  drag(tab, (50.0, 20.0), (59.0, 23.0))
  look(tab)
  expect is_rubber(color_at(tab, 66.5, 5.5))
}

test "each kind of station is drawn in its place, and only an oven that has work is alight" {
  set_time_limit(10m)
  tab = open_bakery()
  look(tab)
  (mixer, room) = (color_at(tab, 8.3, 5.7), color_at(tab, 15.5, 2.6))
  expect mixer.g > mixer.r + 40 and mixer.g > 130
  expect room.g > room.r + 15 and room.g < 130

  // Trays pass over the corners of an oven, so this takes the first that has none.
  in_sight = trays_of(first_visit_bakery(), 497.0)
  y = [8.5, 18.5, 28.5, 38.5, 48.5].first_where(
    row => in_sight.all(tray => (tray.pose.at - vec2(40.5, F32(row))).length() > 0.95)
  ) else panic("every corner is covered")
  (lit, cold) = (color_at(tab, 40.5, y), color_at(tab, 62.5, 28.5))
  expect lit.r > lit.b + 60 and lit.r > 150
  expect cold.r < 100

  spiral = color_at(tab, 91.5, 1.1)
  expect spiral.b > spiral.r + 20 and spiral.b > 150

  // The first dock's awning has a red stripe here, and its first van is green.
  (awning, van) = (color_at(tab, 100.3, 6.0), color_at(tab, 105.7, 5.5))
  expect awning.r > awning.g + 50 and van.g > van.r + 25

  cat = color_at(tab, 43.4, 50.8)
  expect cat.r > cat.b + 100
}

test "dough is white in the mixers, pale in the rising rooms and brown in the ovens" {
  set_time_limit(10m)
  bakery = first_visit_bakery()
  batches = bakery.schedule.batches.values()
  loaves = batches.filter(batch => batch.recipe == :sourdough)
  rising = loaves.first_where(it => 510 < it.step(:rise).to < 570) else panic("none is rising")
  baked = loaves.first_where(it => 506 < it.step(:bake).to < 530) else panic("none is baking")
  mixing = batches.first_where(it => 488 < it.start() < 495) else panic("none is mixing")
  mixer = bakery.floor.station(mixing.step(:mix).station)

  tab = open_bakery()
  look(tab)
  expect is_cream(tray_color(tab, bakery, rising, 497.0))
  crust = tray_color(tab, bakery, baked, 497.0)
  expect crust.r > 140 and crust.r > crust.g + 40 and crust.g > crust.b + 20

  bowl_x = F64(mixer.left) + 1.35 + 2.55 * F64(mixing.step(:mix).slot)
  dough = [-0.4, 0.4].map(dy => color_at(tab, bowl_x, F64(mixer.top) + 1.5 + dy))
  expect dough.any(is_cream)
}

test "ripples cross the floor, and it has gone from cream to brown by sunrise" {
  set_time_limit(10m)
  tab = open_bakery()
  look(tab)
  (night_floor, night_yard) = (color_at(tab, 11.0, 50.5), color_at(tab, 106.0, 51.0))
  expect is_cream(night_floor)
  expect night_yard.b > night_yard.r + 20

  // The slow browning would never make a tile paler again, but a ripple that has passed does.
  columns = [62.5, 63.5, 64.5, 65.5, 66.5, 67.5]
  before = columns.map(x => color_at(tab, x, 5.0).b)
  wait(3s)
  look(tab)
  changes = List.filled_by(columns.size, i => Int(color_at(tab, columns[i], 5.0).b) - before[i])
  expect changes.any(change => change > 15)

  tab.click("Ten times as fast")
  wait(27s)
  look(tab)
  (dawn_floor, dawn_yard) = (color_at(tab, 11.0, 50.5), color_at(tab, 106.0, 51.0))
  expect dawn_floor.b < 100 and dawn_floor.r > dawn_floor.g + 30
  expect dawn_yard.r > dawn_yard.b and dawn_yard.r > night_yard.r + 50

  var bakery = first_visit_bakery()
  bakery.run_until(clock.night_length)
  (delivered, missed) = (ledger_of(bakery).pieces(:delivered), ledger_of(bakery).pieces(:missed))
  wait(1s)
  expect tab.is_visible(
    "Dawn. {delivered.with_commas()} pieces are on their way, but {missed.with_commas()} were missed. Cinnamon swirls fell shortest, by 192."
  )
  expect tab.texts(css("li.is-missed")) == ["{missed.with_commas()} missed"]

  // The day hurries by, and the floor is clean for the second night.
  wait(14s)
  look(tab)
  expect tab.has_text(css("hgroup"), "Night 2")
  expect is_cream(color_at(tab, 11.0, 50.5))
}

test "the ledger's figures add up to what was ordered" {
  tab = open_tab("/")
  figures =
    tab.texts(css(".ledger b")).map(text => text.replace(",", "").to_int() else panic("{text}"))

  // By 23:45 there have been four rounds of 876 pieces, and two of 1,044.
  expect tab.texts(css(".total")) == ["5,592 pieces ordered"]
  expect figures.size == 6 and figures[..5].sum() == 5592 and figures.all(figure => figure > 0)
  expect tab.texts(css(".clock")) == ["23:45"]
}

test "each of the ledger's figures is shown with its own label" {
  bakery = first_visit_bakery()
  var booked = 0, dough = 0, baked = 0, waiting = 0, delivered = 0
  for _, batch in bakery.schedule.batches {
    match batch.steps.count(step => step.from <= bakery.now()) {
      0 => booked += batch.recipe.pieces()
      1 | 2 => dough += batch.recipe.pieces()
      else => baked += batch.recipe.pieces()
    }
  }

  for recipe in Recipe.all {
    waiting += bakery.schedule.tally(recipe).waiting * recipe.pieces()
    delivered += bakery.schedule.tally(recipe).delivered * recipe.pieces()
  }

  expect Set.of([booked, dough, baked, waiting, delivered]).size == 5
  expect open_tab("/").texts(css(".ledger li")) == [
    "{waiting.with_commas()} waiting for an oven",
    "{booked.with_commas()} booked",
    "{dough.with_commas()} dough",
    "{baked.with_commas()} baking or cooling",
    "{delivered.with_commas()} in the vans",
    "5,592 pieces ordered",
  ]
}

test "the clock runs at the chosen speed, and losing the GPU loses nothing" {
  set_time_limit(10m)
  tab = open_bakery()
  wait(1s)
  tab.click("Pause")
  paused_at = minutes_shown(tab)
  wait(3s)
  expect minutes_shown(tab) == paused_at

  tab.lose_gpu(missing_for: 1s)
  wait(3s)
  tab.click("Three times as fast")
  wait(2s)
  expect minutes_shown(tab) == paused_at + 8
}

fn minutes_shown(tab: BrowserTab) -> Int {
  tab.texts(css(".clock"))[0][3..].to_int() else panic("the clock has no minutes")
}

test "a browser with no GPU is told so" {
  set_time_limit(2m)
  tab = open_tab("/")
  wait(1s)
  expect tab.is_visible("This page needs a browser that has WebGPU.")
}
