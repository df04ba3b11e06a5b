import test_tabs { BrowserTab, css, open_tab, wait }
import ../bakeries { first_visit_bakery, moving_the_spirals }
import ../floor/layout
import ../floor/samples { has_whole_journey, random_floor, rides_on }
import ../looking {
  add_far_mixer, dismiss_notices, drag_tool, draw, expect_forecast, heading, large_window,
  paused_bakery, reload, reload_with, remove_first_mixers, run_to, saved_text, saved_with, store,
}

with test_tabs

// ## Rush orders

test "a rush order's notice says when it will be in the van, and how many batches it moved" {
  set_time_limit(5m)
  (recipe, notice) = each(
    ("Sourdough", "Sourdough will be in the van by 02:01, ahead of 8 unmixed batches."),
    ("Milk buns", "Milk buns will be in the van by 01:25, ahead of 1 unmixed batch."),
  )
  tab = paused_bakery(size: large_window)
  tab.click(recipe)
  expect tab.texts(css(".toast")) == ["{notice} ×"]
}

test "at dusk, a rush order moves nothing, and its notice gives just the time" {
  set_time_limit(5m)
  tab = paused_bakery(size: large_window)
  draw(tab, (61, 22), (61, 26))
  expect_forecast(tab, "On course to miss 426")
  draw(tab, (70, 26), (70, 30))
  reload(tab)
  tab.click("Pause")
  expect_forecast(tab, "On course to miss 168")
  expect heading(tab) == "Night 1, 21:00, 876"

  tab.click("Sourdough")
  expect tab.texts(css(".toast")) == ["Sourdough will be in the van by 23:16. ×"]
  expect heading(tab) == "Night 1, 21:00, 882"
}

// ## Refusals

test "with no mixer open, a refusal and the note at dawn both say so" {
  set_time_limit(10m)
  tab = paused_bakery()
  remove_first_mixers(tab)
  tab.click("Milk buns")
  expect tab.texts(css(".toast")) == ["There's no open mixer. ×"]

  run_to(tab, "06:00")
  expect tab.is_visible(
    "Dawn. 3,192 pieces are on their way, but 7,440 were missed. Milk buns fell shortest, by 2,616. There's no open mixer."
  )
}

test "a refusal names the first kind on a tray's journey that has none open" {
  set_time_limit(2m)
  tab = open_tab("/")
  var floor = layout.first_floor()
  for i, kind in ["dock", "cooling spiral", "oven", "rising room", "mixer"] {
    for id in floor.open_stations(Stage.all[4 - i]) { floor.remove_station(id) }
    reload_with(tab, saved_with(floor))
    tab.click("Sourdough")
    expect tab.texts(css(".toast")) == ["There's no open {kind}. ×"]
  }
}

const about_belts = "The belts don't join up for that recipe, or a ride would be too long."
const about_dough = "There's no way to bake that soon without spoiling other dough."

// Expects a rush order to be refused in these words, and to change nothing.
fn expect_refusal(tab: BrowserTab, recipe: Str, words: Str) {
  dismiss_notices(tab)
  before = (tab.texts(css(".ledger li, .subject")), saved_text(tab))
  tab.click(recipe)
  expect tab.texts(css(".toast")) == ["{words} ×"]
  expect (tab.texts(css(".ledger li, .subject")), saved_text(tab)) == before
}

test "with the mixers cut off, every refusal is about the belts, and still is after a reload" {
  set_time_limit(10m)
  tab = paused_bakery()
  drag_tool(tab, "Remove", (10, 0), (10, 52))
  for _ in 0..2 {
    for recipe in Recipe.all { expect_refusal(tab, recipe.title, about_belts) }
    reload(tab)
  }
}

test "when no spiral leads to a dock, a refusal is about the belts" {
  set_time_limit(2m)
  tab = open_tab("/")
  store(tab, saved_with(moving_the_spirals(has_more_belts: each(true, false)).floor))
  wait(1s)
  expect_refusal(tab, "Sourdough", about_belts)
}

test "a mixer that's 36 cells from a room takes rush orders for loaves, and no others" {
  set_time_limit(10m)
  tab = paused_bakery()
  remove_first_mixers(tab)
  expect_refusal(tab, "Sourdough", "There's no open mixer.")

  dismiss_notices(tab)
  add_far_mixer(tab, 32)
  for recipe in ["Croissants", "Milk buns", "Cinnamon swirls"] {
    expect_refusal(tab, recipe, about_belts)
  }

  for recipe in ["Sourdough", "Baguettes", "Tin loaves"] {
    dismiss_notices(tab)
    tab.click(recipe)
    expect tab.has_text(css(".toast"), "{recipe} will be in the van by")
  }
}

test "the first floor takes 102 rush orders for sourdough, and then other dough is in the way" {
  set_time_limit(5m)
  var bakery = first_visit_bakery(), taken = 0
  while bakery.rush(:sourdough) is not none { taken += 1 }
  expect taken == 102

  tab = open_tab("/")
  for _ in 0..taken { tab.click("Sourdough") }
  expect heading(tab) == "Night 1, 23:45, 6,204" and not tab.is_visible(about_dough)
  expect_refusal(tab, "Sourdough", about_dough)
}

// A saved floor opens with nothing booked.
test "on any floor with nothing booked, a rush order is taken or its refusal gives the true reason" {
  set_time_limit(10m)
  tab = open_tab("/")
  var outcomes = Set<Bool>()
  for seed in 0..60 {
    (floor, recipe) = (random_floor(seed), Recipe.all[seed / 2 % 6])
    reload_with(tab, saved_with(floor))
    tab.click(recipe.title)
    is_taken = has_whole_journey(floor, rides_on(floor), recipe)
    outcomes.add(is_taken)
    wanted = if is_taken {
      "{recipe.title} will be in the van by"
    } else if floor.missing_stage() is not none {
      "There's no open"
    } else {
      about_belts
    }

    expect tab.texts(css(".toast")) is [notice] and notice.starts_with(wanted)
  }

  expect outcomes.size == 2
}
