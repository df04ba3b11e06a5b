import test_tabs { css, open_tab, wait }
import ../looking { large_window, paused_bakery }

with test_tabs

test "keys pick up tools, place rush orders and open the help" {
  tab = open_tab("/")
  tab.press("b")
  expect tab.attribute("Belt", "aria-pressed") == "true"
  expect tab.texts(css(".hint"))
    == ["Drag the way that the trays should go. Belts join wherever they cross."]

  tab.press("4")
  expect tab.texts(css(".subject h2")) == ["Croissants Rush"]

  tab.press("?")
  expect tab.is_visible("Rising dough can't be paused")
  tab.click("Back to the floor")
  expect not tab.is_visible("Rising dough can't be paused")
}

test "P pauses a clock that's racing, and then has it go on at the normal speed" {
  set_time_limit(5m)
  tab = paused_bakery(size: large_window)
  tab.click("Ten times as fast")

  // A minute of the night takes three quarters of a second at the normal speed.
  for (speed, time) in [("Pause", "23:45"), ("Normal speed", "23:49")] {
    tab.press("p")
    wait(3s)
    expect tab.attribute(speed, "aria-pressed") == "true" and tab.texts(css(".clock")) == [time]
  }
}

test "a key that's held down places one rush order" {
  tab = open_tab("/")
  tab.key_down("1")
  for _ in 0..3 { tab.key_repeat("1") }
  expect tab.texts(css(".total")) == ["5,598 pieces ordered"]
}

test "no shortcut does any more for being held down" {
  set_time_limit(2m)
  keys = commands[each(0..commands.size)].keys.replace("mod+", "ctrl+").split('+').list()
  tab = open_tab("/")
  for key in keys { tab.key_down(key) }
  pressed_once = tab.screen()
  tab.key_repeat(keys[keys.size - 1])
  expect tab.screen() == pressed_once
}

test "on a phone, the help opens at its top" {
  set_time_limit(2m)
  tab = open_tab("/")
  tab.resize(390, 700)
  tab.click("Help")
  expect tab.bounding_box(css(".help h2")).y > 0.0
}
