import test_tabs { BoundingBox, BrowserTab, css, open_tab, wait }
import ../floor/layout { cell }
import ../looking {
  draw_cold_oven_belts, is_marker, look, paused_bakery, remove_first_mixers, rings_at, run_to,
  use_tool,
}

with test_tabs

fn table_of(tab: BrowserTab) -> List<Text> { tab.texts(css(".report tbody tr")) }

fn shorts(tab: BrowserTab) -> List<Text> { tab.texts(css(".report tbody td:last-child")) }

fn stations(tab: BrowserTab) -> List<Text> { tab.texts(css(".report li"))[..5] }

fn busiest(tab: BrowserTab) -> Text { tab.texts(css(".report li"))[5] }

const first_stations: List<Text> = [
  "Mixers 9 open 47%",
  "Rising rooms 9 open 70%",
  "Ovens 12 open 69%",
  "Cooling spirals 9 open 24%",
  "Docks 9 open 15%",
]

const unknown: List<Text> = ["–", "–", "–", "–", "–", "–", "–"]

test "a first visit's report has each recipe's pieces, and how busy the floor is" {
  set_time_limit(2m)
  tab = open_tab("/")
  tab.click("Working it out")
  expect shorts(tab) == unknown
  wait(500ms)
  expect tab.texts(css(".report th"))
    == ["Recipe", "Ordered", "Waiting", "On the way", "In the vans", "Short"]
  expect table_of(tab) == [
    "Sourdough 384 0 300 84 0",
    "Baguettes 1,080 126 774 180 54",
    "Tin loaves 768 60 564 144 0",
    "Croissants 528 108 360 60 12",
    "Milk buns 1,632 360 912 360 168",
    "Cinnamon swirls 1,200 336 600 264 192",
    "Total 5,592 990 3,510 1,092 426",
  ]

  expect stations(tab) == first_stations
  expect busiest(tab) == "Busiest belt Show me 74%"
}

test "the forecast and N each open and close the report, and the focus isn't lost" {
  tab = open_tab("/")
  (forecast, report) = (css(".forecast"), css(".report"))
  for is_open in [true, false] {
    tab.press_in(forecast, "enter")
    expect tab.is_visible(report) == is_open and tab.is_focused(forecast)
    expect tab.attribute(forecast, "aria-expanded") == "{is_open}"
  }

  tab.press("n")
  expect tab.is_focused(report)
  tab.press("n")
  expect not tab.is_visible(report) and tab.is_focused(css("canvas"))

  tab.press("n")
  if each(true, false) { tab.press("escape") } else { tab.click("Close the report") }
  expect not tab.is_visible(report) and tab.is_focused(forecast)
}

test "a new oven makes it worse, and dawn misses just what the forecast showed" {
  set_time_limit(10m)
  tab = paused_bakery()
  expect tab.is_visible("On course to miss 426")
  use_tool(tab, "Oven", 66, 6)
  tab.press("n")
  expect shorts(tab) == unknown and not tab.screen().contains("426")
  wait(500ms)
  short: List<Text> = ["0", "36", "0", "12", "192", "264", "504"]
  expect tab.is_visible("On course to miss 504") and shorts(tab) == short
  expect stations(tab)[2] == "Ovens 13 open 64%"

  run_to(tab, "06:00")
  expect shorts(tab) == short and tab.texts(css("li.is-missed")) == ["504 missed"]
}

test "the cold oven's belts fill every order, and a reload has had an idle hour" {
  set_time_limit(10m)
  tab = paused_bakery()
  draw_cold_oven_belts(tab)
  wait(500ms)
  expect tab.is_visible("On course to fill every order")

  tab.reload()
  tab.press("n")
  expect tab.has_text(css("hgroup"), "Night 1") and tab.texts(css(".clock")) == ["21:00"]
  expect table_of(tab)[6] == "Total 876 876 0 0 –"
  expect stations(tab).all(line => line.ends_with(" open 0%"))
  expect busiest(tab) == "No open belt carried a tray in the last hour."
}

test "a rush order is counted and isn't short, but what it pushes aside may be" {
  set_time_limit(2m)
  tab = open_tab("/")
  tab.press("n")
  wait(500ms)
  tab.press("4")
  expect shorts(tab) == unknown
  wait(500ms)
  expect table_of(tab)[3] == "Croissants 540 120 360 60 0"
  expect shorts(tab) == ["0", "54", "0", "0", "360", "360", "774"]
  expect tab.is_visible("On course to miss 774")
  expect stations(tab) == first_stations and busiest(tab) == "Busiest belt Show me 74%"
}

test "what's taped off is left out of the report" {
  set_time_limit(10m)
  tab = paused_bakery()

  // Without the cold oven, the rest are 12/11 as busy.
  use_tool(tab, "Remove", 66, 26)
  remove_first_mixers(tab)
  tab.press("n")
  wait(500ms)
  expect stations(tab)[0] == "Mixers None open" and stations(tab)[2] == "Ovens 11 open 75%"
  expect tab.is_visible("On course to miss 7,440")
}

fn figures(tab: BrowserTab, selector: Str) -> List<Int> {
  tab.texts(css(selector)).map(text => text.replace(",", "").to_int() else panic("{text}"))
}

fn agrees_with_ledger(tab: BrowserTab) -> Bool {
  ledger = figures(tab, ".ledger li:not(.is-missed) b")
  figures(tab, ".report tbody tr:last-child td:not(:first-child, :last-child)")
    == [ledger[5], ledger[0], ledger[1] + ledger[2] + ledger[3], ledger[4]]
}

test "the report keeps up with the clock, and a rush order that's due after dawn isn't short" {
  set_time_limit(10m)
  tab = paused_bakery()
  for key in ["n", "t"] { tab.press(key) }
  always(
    () => agrees_with_ledger(tab),
    () => {
      run_to(tab, "05:45")
      tab.press("1")
      wait(500ms)
      expect tab.is_visible("On course to miss 426")
      run_to(tab, "06:00")
    },
  )

  expect tab.is_visible(
    "Dawn. 10,206 pieces are on their way, but 426 were missed. Cinnamon swirls fell shortest, by 192."
  )
  expect tab.is_visible("Night's report")
  expect table_of(tab)[0] == "Sourdough 438 0 6 432 0"
  expect table_of(tab)[6] == "Total 10,638 0 6 10,206 426"
}

// ## Show me

fn covers_of(tab: BrowserTab, ring: BoundingBox) -> List<BoundingBox> {
  tab.bounding_boxes(css(".bar, .hint, .report, .toast, .stage > :not(canvas)"))
    .filter(box => box.overlaps(ring))
}

test "Show me marks the busiest cell, on the screen and with nothing over it" {
  set_time_limit(10m)
  tab = paused_bakery()
  for (width, height) in [(1280, 800), (568, 320), (390, 800), (320, 640)] {
    tab.resize(width, height)

    // These leave the busiest cell as it is, and bring up a card and a pile of toasts.
    for key in ["1", "2", "3", "n"] { tab.press(key) }
    wait(250ms)
    expect not tab.overflows_horizontally(css("html, .report, .report div, .report table"))
    tab.press_in("Show me", "enter")
    look(tab)
    expect tab.texts(css(".subject h2")) == ["Belt at (74, 40)"] and tab.is_focused(css("canvas"))
    (ring, canvas) = (rings_at(tab, [cell(74, 40)])[0], tab.bounding_box(css("canvas")))
    expect ring.overlaps(canvas) and covers_of(tab, ring) == []
    (x, y) = (ring.x - canvas.x, ring.y - canvas.y + ring.height / 2.0)
    expect is_marker(tab.color_at(css("canvas"), x + 2.5, y))
  }
}

test "a door's label gives way to the cell that's marked" {
  set_time_limit(10m)
  tab = paused_bakery()
  ring = rings_at(tab, [cell(73, 26)])[0]
  expect covers_of(tab, ring).size == 1
  use_tool(tab, "Look", 73, 26)
  expect tab.texts(css(".subject h2")) == ["Belt at (73, 26)"] and covers_of(tab, ring) == []
  expect tab.texts(css(".door")) == ["Needs a belt in"]
}
