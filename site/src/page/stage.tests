import test_tabs { BrowserTab, css, open_tab }

with test_tabs

// The arrow keys start from the middle of the view.
const middle = (54, 26)

fn walk(tab: BrowserTab, from: (Int, Int), to: (Int, Int)) {
  for (cells, onward, back) in [(to.0 - from.0, "right", "left"), (to.1 - from.1, "down", "up")] {
    arrow = if cells > 0 { onward } else { back }
    for _ in 0..cells.abs() / 5 { tab.press("shift+{arrow}") }
    for _ in 0..cells.abs() % 5 { tab.press(arrow) }
  }
}

test "the spare oven can be given a belt with the keyboard alone" {
  set_time_limit(2m)
  tab = open_tab("/")
  tab.press("b")
  walk(tab, middle, (61, 22))
  tab.press("enter")
  walk(tab, (61, 22), (61, 26))
  tab.press("enter")
  expect tab.texts(css(".door")) == ["Needs a belt out"]
}
