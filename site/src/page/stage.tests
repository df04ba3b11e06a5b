import random
import test_tabs { BoundingBox, BrowserTab, css, open_tab, wait }
import ../looking {
  color_at, door_labels, drag_tool, is_marker, large_window, look, open_bakery, paused_bakery,
  saved_text,
}
import ./tools { Tool }

with test_tabs

// The arrow keys start from the middle of the view.
const middle = (54, 26)

fn walk(tab: BrowserTab, from: (Int, Int), to: (Int, Int)) {
  for (cells, onward, back) in [(to.0 - from.0, "right", "left"), (to.1 - from.1, "down", "up")] {
    arrow = if cells > 0 { onward } else { back }
    for _ in 0..cells.abs() / 5 { tab.press("shift+{arrow}") }
    for _ in 0..cells.abs() % 5 { tab.press(arrow) }
  }
}

test "the cold oven can be given a belt with the keyboard alone" {
  set_time_limit(2m)
  tab = open_tab("/")
  tab.press("b")
  walk(tab, middle, (61, 22))
  tab.press("enter")
  walk(tab, (61, 22), (61, 26))
  tab.press("enter")
  expect tab.texts(css(".door")) == ["Needs a belt out"]
}

// It's a tap if the two are the same.
data Gesture { from: (Int, Int), to: (Int, Int) }

fn tap_on(x: Int, y: Int) -> Gesture { Gesture { from: (x, y), to: (x, y) } }

// Each of these changes what the page says.
fn gestures_for(tool: Tool) -> List<Gesture> {
  match tool {
    :look => [tap_on(40, 4), tap_on(19, 16)]
    :belt => [Gesture { from: (68, 26), to: (70, 30) }]
    :oven => [tap_on(80, 49)]
    :mixer => [tap_on(53, 26)]
    :room | :spiral => [tap_on(19, 16)]
    :erase => [tap_on(64, 26), tap_on(37, 12), Gesture { from: (38, 0), to: (38, 4) }]
  }
}

fn said_by(tab: BrowserTab) -> List<Text> {
  tab.texts(css(".ledger li, .subject, .toast")) + door_labels(tab)
}

test "every tool does the same by the keyboard as by the pointer" {
  set_time_limit(10m)
  (by_pointer, by_keys) = (paused_bakery(), open_tab("/", browser: "another"))
  var at = middle
  for tool in Tool.all {
    by_keys.press(tool.shortcut)
    for gesture in gestures_for(tool) {
      Gesture { from, to } = gesture
      before = said_by(by_pointer)
      drag_tool(by_pointer, tool.label, from, to)
      expect said_by(by_pointer) != before

      walk(by_keys, at, from)
      by_keys.press("enter")
      if by_keys.has_text(css(".hint"), "Enter again") {
        walk(by_keys, from, to)
        by_keys.press("enter")
      }

      at = to
      expect said_by(by_keys) == said_by(by_pointer)
    }
  }
}

test "Escape lets go of a belt, and an Enter that's held down doesn't end one" {
  set_time_limit(2m)
  tab = open_tab("/")
  tab.press("b")
  walk(tab, middle, (61, 22))
  tab.key_down("enter")
  walk(tab, (61, 22), (61, 26))
  tab.key_repeat("enter")
  tab.key_up("enter")
  tab.press("escape")
  tab.press("enter")
  expect tab.texts(css(".door")) == ["Needs a belt in", "Needs a belt out"]
}

test "the cursor is drawn, and the view follows it as far as the wall" {
  set_time_limit(10m)
  tab = open_bakery()
  wait(500ms)
  tab.press("l")
  tab.press("enter")
  look(tab)
  expect [53.9, 54.0, 55.0, 55.1].any(x => is_marker(color_at(tab, x, 26.5)))

  tab.click("Zoom in")
  mixers = css(".sign", text: "Mixers")
  expect tab.bounding_box(mixers).x < 0.0
  tab.press("l")
  walk(tab, middle, (-20, 26))
  expect 0.0 < tab.bounding_box(mixers).x < 200.0
}

test "with Belt in hand, scrolling up zooms in and lays nothing" {
  set_time_limit(5m)
  tab = paused_bakery(size: large_window)
  tab.click("Belt")
  expect tab.is_disabled("Show all")
  tab.scroll_by(css("canvas"), 0.0, -300.0)
  expect tab.is_enabled("Show all") and tab.is_disabled("Undo")
}

// ## A finger

// The pixels are counted from the window's top left.
fn touch(tab: BrowserTab, x: F64, y: F64) {
  tab.finger_down(css("main"), x, y)
  tab.finger_up()
  wait(500ms)
}

fn card_title(tab: BrowserTab) -> List<Text> { tab.texts(css(".subject h2")) }

test "a card that opens under the finger stays as it is, until a further tap works its buttons" {
  set_time_limit(5m)
  tab = paused_bakery(size: (390, 800), has_touch: true)
  touch(tab, 208.0, 297.0)
  expect card_title(tab) == ["Oven at 240°C"]
  touch(tab, 208.0, 297.0)
  expect card_title(tab) == ["Baguettes"]
  tab.tap("Close")

  touch(tab, 123.0, 237.0)
  expect card_title(tab) == ["Milk buns"]
  tab.tap("Close")

  tab.finger_down(css("main"), 150.0, 450.0)
  tab.finger_move(css("main"), 294.0, 423.0)
  tab.finger_up()
  touch(tab, 352.0, 189.0)
  expect card_title(tab) == ["Sourdough"]
  touch(tab, 352.0, 189.0)
  expect card_title(tab) == []
}

// What a tap has left on the screen, and whether the keys would now go to the floor.
fn outcome(tab: BrowserTab) -> (Text, Bool) { (tab.screen(), tab.is_focused(css("canvas"))) }

test "anywhere on the floor, a finger gets just what a mouse does" {
  set_time_limit(10m)
  (width, height) = each((390, 800), (320, 640), (844, 390))
  tab = paused_bakery(size: (width, height), has_touch: true)
  (floor, zoom) = (tab.bounding_box(css("canvas")), tab.bounding_box("Zoom in"))
  var rng = random.new(1), covered = 0
  for _ in 0..30 {
    (x, y) = (rng.float() * floor.width, floor.y + rng.float() * (zoom.y - floor.y))
    tab.point_at(css("main"), x, y)
    tab.pointer_down()
    tab.pointer_up()
    by_mouse = outcome(tab)
    if tab.is_visible("Close") {
      spot = BoundingBox { x, y, width: 1.0, height: 1.0 }
      if tab.bounding_box(css(".subject")).overlaps(spot) { covered += 1 }
      tab.click("Close")
    }

    touch(tab, x, y)
    expect outcome(tab) == by_mouse
    if tab.is_visible("Close") { tab.tap("Close") }
    expect card_title(tab) == []
  }

  // Some cards opened over the very spot that was tapped. On a phone's side they have room not to.
  expect covered > 0 or width > height
}

test "a notice that comes up under the finger isn't dismissed by the same tap" {
  set_time_limit(5m)
  tab = paused_bakery(size: (390, 800), has_touch: true)
  tab.tap("Room")
  touch(tab, 208.0, 297.0)
  dismiss = tab.bounding_box(css(".toast button"))
  wait(5s)
  expect tab.count(css(".toast")) == 0
  touch(tab, dismiss.x + dismiss.width / 2.0, dismiss.y + dismiss.height / 2.0)
  expect tab.is_visible("There's no room for a new rising room there.")
}

test "with Belt in hand, two fingers that spread zoom in, and lay and save nothing" {
  set_time_limit(5m)
  tab = paused_bakery(size: (1024, 768), has_touch: true)
  tab.tap("Belt")
  expect tab.is_disabled("Show all")
  for (finger, x) in [(1, 450.0), (2, 550.0)] {
    tab.finger_down(css("main"), x, 380.0, finger: finger)
  }

  for (finger, x) in [(1, 350.0), (2, 650.0)] {
    tab.finger_move(css("main"), x, 380.0, finger: finger)
  }

  for finger in [1, 2] { tab.finger_up(finger: finger) }
  wait(500ms)
  expect tab.is_enabled("Show all") and tab.is_disabled("Undo")
  expect saved_text(tab) is none
}
