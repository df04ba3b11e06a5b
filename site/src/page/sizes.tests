// That the page fits windows of every size, with nothing cut off or covered.
import test_tabs { BoundingBox, BrowserTab, css, open_blank_tab, open_tab, wait }
import ./tools { Tool }

with test_tabs

// The bars are taller on a touch screen.
fn open_page(has_touch: Bool = false) -> BrowserTab {
  tab = open_blank_tab()
  if has_touch { tab.add_touch_screen() }
  tab.visit("/")
  tab
}

fn window_of(width: Int, height: Int) -> BoundingBox {
  BoundingBox { x: 0.0, y: 0.0, width: F64(width), height: F64(height) }
}

test "on a phone, the bars fit and leave most of the screen to the floor" {
  set_time_limit(2m)
  tab = open_tab("/")
  tab.resize(390, 800)
  for control in ["Help", "Ten times as fast", "Remove", "Cinnamon swirls"] {
    box = tab.bounding_box(control)
    expect 0.0 <= box.x and box.x + box.width <= 390.0
  }

  expect tab.bounding_box(css("canvas")).height > 450.0
}

test "on a phone that's on its side, a rush order can be tapped" {
  set_time_limit(2m)
  tab = open_tab("/")
  tab.resize(667, 375)
  box = tab.bounding_box("Sourdough")
  expect box.x + box.width <= 667.0
}

fn is_inside(inner: BoundingBox, outer: BoundingBox) -> Bool {
  outer.x <= inner.x
    and outer.y <= inner.y
    and inner.x + inner.width <= outer.x + outer.width
    and inner.y + inner.height <= outer.y + outer.height
}

// These include both sides of each size at which the style sheet changes the layout.
const widths = [
  320, 360, 390, 568, 600, 601, 667, 844, 900, 901, 960, 961, 1260, 1261, 1420, 1421, 1500, 1501,
  1740, 1741, 1920,
]

const heights = [320, 375, 500, 501, 800]

test "at any size of window, every button of the bars is on the screen, and no figure is cut off" {
  set_time_limit(5m)
  tab = open_tab("/")

  for width in widths {
    for height in heights {
      tab.resize(width, height)
      window = window_of(width, height)
      lost = tab.bounding_boxes(css(".bar button")).filter(box => not is_inside(box, window))
      expect (width, height, lost) == (width, height, [])
      expect tab.bounding_box(css("canvas")).height > window.height / 3.0

      // A low window shows the ledger as a bar alone.
      if height <= 500 { continue }
      ledger = tab.bounding_box(css(".ledger ul"))
      cut = tab.bounding_boxes(css(".ledger li")).filter(box => not is_inside(box, ledger))
      expect (width, height, cut) == (width, height, [])
    }
  }
}

fn expect_apart_on_screen(boxes: [BoundingBox], width: Int, height: Int) {
  window = window_of(width, height)
  for i, box in boxes {
    expect (width, height, i, is_inside(box, window)) == (width, height, i, true)
    expect (width, height, i, boxes[..i].filter(it => it.overlaps(box))) == (width, height, i, [])
  }
}

test "at any size of window, nothing in the top bar runs into anything else" {
  set_time_limit(5m)
  tab = open_page(has_touch: each(false, true))
  wait(500ms)
  for width in widths {
    for height in [320, 640] {
      tab.resize(width, height)
      expect_apart_on_screen(tab.bounding_boxes(css("h1, .clock, header button")), width, height)
      expect not tab.overflows_horizontally(css("h1, .forecast"))
    }
  }
}

test "at any size of window, Undo, the tools and the rush buttons are on the screen, and apart" {
  set_time_limit(5m)
  tab = open_page(has_touch: each(false, true))
  for width in widths[..] + [559, 560, 1440] {
    for height in [320, 640, 700, 800, 900] {
      tab.resize(width, height)
      boxes = tab.bounding_boxes(css("footer.bar button, .rush > span"))
      expect boxes.size == 15
      expect_apart_on_screen(boxes, width, height)
      expect not tab.overflows_horizontally(css("footer.bar, footer.bar button"))

      // Undo is beside the last tool.
      (remove, undo) = (tab.bounding_box("Remove"), tab.bounding_box("Undo"))
      expect (width, height, BoundingBox { ..remove, x: remove.x + 40.0 }.overlaps(undo))
        == (width, height, true)
    }
  }
}

test "on a phone, the legend and the zoom buttons are clear of the bars, the report and a card" {
  set_time_limit(5m)
  tab = open_page(has_touch: each(false, true))
  tab.click("Traffic")
  tab.press("1")
  for _ in 0..2 {
    wait(500ms)
    for (width, height) in [(390, 800), (320, 640)] {
      tab.resize(width, height)
      parts = "h1, .clock, .forecast, .traffic, .legend, .zoomable-buttons button, .hint"
      boxes = tab.bounding_boxes(css("{parts}, .subject, .report"))
      expect boxes.size == 10
      expect_apart_on_screen(boxes, width, height)
    }

    tab.press("n")
  }
}

const zoom_buttons = ["Zoom in", "Zoom out", "Show all"]

test "on an upright phone, the hint leaves the zoom buttons in view with each tool in hand" {
  set_time_limit(2m)
  tab = open_tab("/")
  for (width, height) in [(390, 800), (320, 640)] {
    tab.resize(width, height)
    window = window_of(width, height)
    for tool in Tool.all {
      tab.click(tool.label)
      hint = tab.bounding_box(css(".hint"))
      expect tab.is_visible(css(".hint")) and is_inside(hint, window)
      for button in zoom_buttons.map(label => tab.bounding_box(label)) {
        expect is_inside(button, window) and not button.overlaps(hint)
      }
    }
  }
}

test "at any size of window, nothing covers the zoom buttons, and every hint can be read" {
  set_time_limit(10m)
  tab = open_page(has_touch: each(false, true))

  // A rush order brings up a toast and a card.
  tab.press("1")
  wait(500ms)

  // Each of these keys changes the hint, and the last two bring the keyboard's own.
  var floors = Map<(Int, Int), BoundingBox>()
  for key in Tool.all.map(tool => tool.shortcut) + ["up", "enter"] {
    if key == "up" { tab.press("b") }
    tab.press(key)
    for width in widths {
      for height in heights {
        tab.resize(width, height)
        floor = tab.bounding_box(css("canvas"))
        covers = tab.bounding_boxes(css(".hint, .toast, .bar"))
        buttons = tab.bounding_boxes(css(".zoomable-buttons button"))
        in_view =
          buttons.count(it => is_inside(it, floor) and not covers.any(box => box.overlaps(it)))
        expect (key, width, height, in_view) == (key, width, height, 3)

        // A hint that moved the floor would do so under a finger that's drawing on it.
        expect floors.get_or_insert((width, height), floor) == floor

        // A low window has no hint.
        if height <= 500 { continue }
        window = window_of(width, height)
        hint = tab.bounding_box(css(".hint"))
        expect is_inside(hint, window) and not tab.overflows_horizontally(css(".hint"))
        expect not tab.bounding_boxes(css(".toast, .bar button")).any(box => box.overlaps(hint))
      }
    }
  }

  expect tab.count(css(".toast")) == 1 and tab.has_text(css(".hint"), "Enter again")
}
