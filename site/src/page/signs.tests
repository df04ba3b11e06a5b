import random
import test_tabs { BoundingBox, BrowserTab, becomes_true, css, wait }
import ../floor/connections
import ../floor/grid
import ../floor/layout { cell, first_floor }
import ../floor/plan { plan_of }
import ../floor/samples { random_floor }
import ../floor/station { Station }
import ../looking {
  add_far_mixer, color_at, door_labels, draw, large_window, look, open_bakery, paused_bakery,
  rings_at, saved_with, store, use_tool,
}
import ../rules/recipes { Stage }

with test_tabs

fn expect_uncovered(labels: [BoundingBox], rings: [BoundingBox]) {
  for i, label in labels {
    expect labels[..i].filter(other => other.overlaps(label)) == []
    expect rings.filter(ring => ring.overlaps(label)) == []
  }
}

test "a mixer west of the cold oven leaves all three loose doors in view" {
  set_time_limit(5m)
  tab = open_bakery(size: large_window)
  wait(500ms)
  expect tab.texts(css(".door")) == ["Needs a belt in", "Needs a belt out"]

  for key in ["m", "right", "enter"] { tab.press(key) }
  labels = tab.bounding_boxes(css(".door"))
  expect not labels.is_empty()
  expect_uncovered(labels, rings_at(tab, [cell(58, 26), cell(61, 26), cell(70, 26)]))
}

test "on any floor and at any zoom, each label is beside a loose door, and covers no label or ring" {
  set_time_limit(10m)
  tab = paused_bakery()
  var rng = random.new(1), labels_seen = 0, words_seen = Set<Text>()
  for turn in 0..14 {
    // The first floor comes first. Some later ones have far more loose doors than labels.
    var floor = first_floor()
    for _ in 0..turn / 4 {
      floor.remove_station(floor.stations.keys()[rng.below(floor.stations.size)])
    }

    for _ in 0..turn / 6 * 40 { floor.close_belt(rng.below(grid.cell_count)) }
    for _ in 0..turn * 60 {
      _ = floor.add(
        Station.centered(Stage.all[rng.below(4)], rng.below(grid.width), rng.below(grid.height))
      )
    }

    // The last two have belts that are too long.
    if turn >= 12 { floor = random_floor(turn + 8) }
    store(tab, saved_with(floor))
    doors = connections.loose_doors(plan_of(floor).built())
    tab.resize(320 + rng.below(1200), 600)
    wait(500ms)
    tab.press_in(css("canvas"), "0")
    loop {
      (labels, texts) = (tab.bounding_boxes(css(".door")), tab.texts(css(".door")))
      rings = rings_at(tab, doors.map(door => door.cell))
      expect_uncovered(labels, rings)
      for i, label in labels {
        expect any at, ring in rings {
          texts[i] == words_for(doors[at]) and is_beside(label, ring, doors[at].is_inlet)
        }
      }

      labels_seen += labels.size
      for text in texts { words_seen.add(text) }
      if tab.is_disabled("Zoom in") { break }
      tab.click("Zoom in")
    }
  }

  expect labels_seen > 200 and words_seen.size == 3
}

fn words_for(door: LooseDoor) -> Text {
  if door.is_too_far {
    "Belt too long"
  } else {
    "Needs a belt {if door.is_inlet { "in" } else { "out" }}"
  }
}

fn is_beside(label: BoundingBox, ring: BoundingBox, is_west: Bool) -> Bool {
  gap = if is_west { ring.x - label.x - label.width } else { label.x - ring.x - ring.width }
  gap < 20.0
    and gap > 0.0
    and (label.y + label.height / 2.0 - ring.y - ring.height / 2.0).abs() < 1.0
}

// ## Belts that are too long

const cold_oven: List<Text> = ["Needs a belt in", "Needs a belt out"]

// Whether a cell has a green ring in the picture that was last drawn.
fn has_ring(tab: BrowserTab, x: Int, y: Int) -> Bool {
  [-0.1, 0.0, 0.1].any(dy => {
    color = color_at(tab, F64(x) + 0.5, F64(y) + dy)
    color.g > color.r + 40 and color.g > color.b + 15
  })
}

test "a mixer whose belt to the rooms is 74 cells long keeps its ring, and its label says why" {
  set_time_limit(10m)
  tab = paused_bakery()
  use_tool(tab, "Mixer", 66, 6)
  expect door_labels(tab) == ["Needs a belt out"] + cold_oven
  for (from, to) in [((69, 6), (69, 0)), ((69, 0), (11, 0)), ((11, 0), (11, 6))] {
    draw(tab, from, to)
  }

  expect door_labels(tab) == ["Belt too long"] + cold_oven
  look(tab)
  expect has_ring(tab, 69, 6)
  expect becomes_true(1s, () => tab.is_visible("On course to miss 426"))
}

test "a mixer may be 36 cells from a room, and not 37" {
  set_time_limit(10m)
  (x, is_too_far) = each((32, false), (33, true))
  tab = paused_bakery()
  add_far_mixer(tab, x)
  expect door_labels(tab) == if is_too_far { ["Belt too long"] + cold_oven } else { cold_oven }
  look(tab)
  expect has_ring(tab, x + 3, 50) == is_too_far
}

test "a long belt's label follows a cut, a mend and an undo" {
  set_time_limit(10m)
  tab = paused_bakery(size: large_window)
  add_far_mixer(tab, 33)
  expect door_labels(tab) == ["Belt too long"] + cold_oven
  use_tool(tab, "Remove", 20, 52)
  expect door_labels(tab) == ["Needs a belt out"] + cold_oven
  draw(tab, (21, 52), (19, 52))
  expect door_labels(tab) == ["Belt too long"] + cold_oven
  tab.click("Undo")
  expect door_labels(tab) == ["Needs a belt out"] + cold_oven
}
