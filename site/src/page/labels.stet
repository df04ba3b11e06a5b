// Which loose doors have room for a label, and where each one goes.
import ../drawing/overlay { cell_ring_radius }
import ../floor/connections { LooseDoor }
import ../floor/grid

// A floor that's been cut in two has many loose doors, and labels for them all would hide it.
const most_labels = 6

// A label is given this size, so that nothing has to be measured.
pub const label_width = 112.0
pub const label_height = 19.0

// In cells from a ring's middle. It takes in the ring's line and the brightest of its glow.
const ring_reach = F64(cell_ring_radius) + 0.25

// In pixels from the floor's north-west corner.
pub data Area { left: F64, top: F64, right: F64, bottom: F64 }

pub data Label { door: LooseDoor, area: Area }

fn are_apart(a: Area, b: Area) -> Bool {
  a.right <= b.left or b.right <= a.left or a.bottom <= b.top or b.bottom <= a.top
}

fn ring_of(cell: Int, scale: F64) -> Area {
  (x, y) = (F64(grid.column_of(cell)) + 0.5, F64(grid.row_of(cell)) + 0.5)
  Area {
    left: (x - ring_reach) * scale,
    top: (y - ring_reach) * scale,
    right: (x + ring_reach) * scale,
    bottom: (y + ring_reach) * scale,
  }
}

// A label goes just outside its ring, on the side that's away from its station.
fn label_of(door: LooseDoor, scale: F64) -> Label {
  ring = ring_of(door.cell, scale)
  left = if door.is_inlet { ring.left - 2.0 - label_width } else { ring.right + 2.0 }
  top = (ring.top + ring.bottom - label_height) / 2.0
  Label { door, area: Area { left, top, right: left + label_width, bottom: top + label_height } }
}

fn spares(label: Label, marked: Int?, scale: F64) -> Bool {
  cell = marked else return true
  are_apart(label.area, ring_of(cell, scale))
}

// `scale` is in pixels to a cell, and `marked` is a cell of belt that has been chosen.
pub fn labels_for(doors: [LooseDoor], marked: Int?, scale: F64) -> List<Label> {
  // No label covers another, or the ring of any loose door, even one that has no label.
  claim every later in 0..result.size {
    every earlier in 0..later { are_apart(result[later].area, result[earlier].area) }
  }

  claim every label in result {
    every door in doors { are_apart(label.area, ring_of(door.cell, scale)) }
  }

  // Nor does one cover the marked cell's ring.
  claim if marked is some(cell) {
    every label in result { are_apart(label.area, ring_of(cell, scale)) }
  }

  // A door goes without only if there are six already, or its label would cover one or a ring.
  claim result.size == 6 or every door in doors {
    spec wanted = label_of(door, scale)
    (any label in result {
      identical(label, wanted) or not are_apart(wanted.area, label.area)
    })
      or (any other in doors { not are_apart(wanted.area, ring_of(other.cell, scale)) })
      or not spares(wanted, marked, scale)
  }

  var labels = List<Label>()
  for door in doors {
    label = label_of(door, scale)
    if labels.size < most_labels
        and labels.all(other => are_apart(label.area, other.area))
        and doors.all(other => are_apart(label.area, ring_of(other.cell, scale)))
        and spares(label, marked, scale) {
      labels.push(label)
    }
  }

  labels
}
