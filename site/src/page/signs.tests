import test_tabs { BoundingBox, BrowserTab, css, wait }
import ../floor/layout { cell }
import ../looking { open_bakery }

with test_tabs

// Where these cells' rings are in the window. It goes by the signs at each end of the floor.
fn rings_at(tab: BrowserTab, cells: [Int]) -> List<BoundingBox> {
  middles =
    tab.bounding_boxes(css(".sign")).map(box => (box.x + box.width / 2.0, box.y + box.height / 2.0))
  (mixers, vans) = (middles[0], middles[4])
  scale = (vans.0 - mixers.0) / 98.0

  // A ring's outer edge is 0.63 cells from the middle of its own.
  cells.map(it => BoundingBox {
    x: mixers.0 + (F64(grid.column_of(it)) + 0.5 - 0.63 - 6.0) * scale,
    y: mixers.1 + (F64(grid.row_of(it)) + 0.5 - 0.63 + 0.35) * scale,
    width: 1.26 * scale,
    height: 1.26 * scale,
  })
}

fn expect_uncovered(labels: [BoundingBox], rings: [BoundingBox]) {
  for i, label in labels {
    expect labels[..i].filter(other => other.overlaps(label)) == []
    expect rings.filter(ring => ring.overlaps(label)) == []
  }
}

test "a mixer west of the cold oven leaves all three loose doors in view" {
  set_time_limit(5m)
  tab = open_bakery()
  tab.resize(1440, 900)
  wait(500ms)
  expect tab.texts(css(".door")) == ["Needs a belt in", "Needs a belt out"]

  for key in ["m", "right", "enter"] { tab.press(key) }
  labels = tab.bounding_boxes(css(".door"))
  expect not labels.is_empty()
  expect_uncovered(labels, rings_at(tab, [cell(58, 26), cell(61, 26), cell(70, 26)]))
}
