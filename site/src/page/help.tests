import test_tabs { css, open_tab }

with test_tabs

test "keys pick up tools, place rush orders and open the help" {
  tab = open_tab("/")
  tab.press("b")
  expect tab.attribute("Belt", "aria-pressed") == "true"
  expect tab.texts(css(".hint"))
    == ["Drag the way that the trays should go. Belts join wherever they cross."]

  tab.press("4")
  expect tab.texts(css(".subject h2")) == ["Croissants Rush"]

  tab.press("?")
  expect tab.is_visible("Rising dough can't be paused")
  tab.click("Back to the floor")
  expect not tab.is_visible("Rising dough can't be paused")
}

test "a key that's held down places one rush order" {
  tab = open_tab("/")
  tab.key_down("1")
  for _ in 0..3 { tab.key_repeat("1") }
  expect tab.texts(css(".total")) == ["5,598 pieces ordered"]
}

test "no shortcut does any more for being held down" {
  keys = commands[each(0..commands.size)].keys
  tab = open_tab("/")
  tab.key_down(keys)
  pressed_once = tab.screen()
  tab.key_repeat(keys)
  expect tab.screen() == pressed_once
}

test "on a phone, the bars fit and leave most of the screen to the floor" {
  set_time_limit(2m)
  tab = open_tab("/")
  tab.resize(390, 800)
  for control in ["Help", "Ten times as fast", "Remove", "Cinnamon swirls"] {
    box = tab.bounding_box(control)
    expect 0.0 <= box.x and box.x + box.width <= 390.0
  }

  expect tab.bounding_box(css("canvas")).height > 450.0
}

test "on a phone that's on its side, a rush order can be tapped" {
  set_time_limit(2m)
  tab = open_tab("/")
  tab.resize(667, 375)
  box = tab.bounding_box("Sourdough")
  expect box.x + box.width <= 667.0
}
