import random
import test_tabs { BrowserTab, css, open_tab, wait }
import ../looking { close_up, door_labels }
import ./tools { Tool }

with test_tabs

// A mixer in the middle of the floor is far from any room, so it adds a third loose door.
fn add_mixer(tab: BrowserTab) {
  for key in ["m", "left", "enter"] { tab.press(key) }
  expect door_labels(tab).size == 3
}

test "a station that's been added is still there after a reload" {
  set_time_limit(2m)
  tab = open_tab("/")
  add_mixer(tab)
  tab.reload()
  expect door_labels(tab).size == 3
}

// Where the labels of the loose doors are, which depends on all the belts and stations. Only six
// are shown, so with that many they may be any six.
fn loose_doors(tab: BrowserTab) -> Set<Text>? {
  labels = close_up(tab, () => tab.bounding_boxes(css(".door")))
  if labels.size == 6 { none } else { Set.of(labels.map(box => "{box.x} {box.y}")) }
}

test "whichever tool was used last, a reload leaves the floor as it was" {
  set_time_limit(10m)
  tab = open_tab("/")
  var rng = random.new(1), changes = 0, before = loose_doors(tab)
  for turn in 0..4 * Tool.all.size {
    tab.press(Tool.all[turn % Tool.all.size].shortcut)
    for _ in 0..2 {
      for _ in 0..5 {
        tab.press(["", "shift+"][rng.below(2)] + ["left", "right", "up", "down"][rng.below(4)])
      }

      tab.press("enter")
    }

    after = loose_doors(tab)
    if after != before { changes += 1 }
    tab.reload()
    expect loose_doors(tab) == after
    before = after
  }

  expect changes >= 2
}

test "two tabs build on each other's belts and removals" {
  set_time_limit(2m)
  (first, second) = (open_tab("/"), open_tab("/"))
  add_mixer(first)
  wait(1s)

  // This belt goes from the spare oven to the one that takes bread away.
  for key in [
    "b", "shift+right", "shift+right", "enter", "shift+right", "right", "shift+down", "up", "enter",
  ] {
    second.press(key)
  }

  wait(1s)
  expect door_labels(first) == ["Needs a belt out", "Needs a belt in"]

  for key in ["x", "enter"] { first.press(key) }
  wait(1s)
  expect door_labels(second) == ["Needs a belt in"]

  for key in ["x", "up", "enter", "enter"] { second.press(key) }
  wait(1s)
  expect door_labels(first) == ["Needs a belt in", "Needs a belt out"]
}

test "a saved floor opens at dusk, until the person agrees to start over" {
  set_time_limit(2m)
  tab = open_tab("/")
  add_mixer(tab)
  for label in ["Help", "Start over", "Cancel"] { tab.click(label) }
  tab.reload()
  expect door_labels(tab).size == 3 and tab.texts(css(".clock")) == ["21:00"]

  for label in ["Help", "Start over", "Go back to the first floor"] { tab.click(label) }
  expect door_labels(tab).size == 2
  tab.reload()
  expect door_labels(tab).size == 2 and tab.texts(css(".clock")) == ["23:45"]
}
