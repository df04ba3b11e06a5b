// Words that are pinned to places on the floor.
import extra/gestures { Placement }
import ../floor/grid
import ./game

data Sign { key text: Str, column: F64 }

const signs = [
  Sign { text: "Mixers", column: 6.0 },
  Sign { text: "Rising rooms", column: 24.0 },
  Sign { text: "Ovens", column: 55.0 },
  Sign { text: "Cooling spirals", column: 86.5 },
  Sign { text: "Vans", column: 104.0 },
]

// A floor that's been cut in two has many loose doors, and labels for them all would hide it.
const most_door_labels = 6

pub view Signs(place: Placement) {
  live doors = game.bakery.loose_doors[..min(game.bakery.loose_doors.size, most_door_labels)].list()

  for sign in signs {
    <Pinned place={place} x={sign.column} y={-0.35} class="sign">{sign.text}</Pinned>
  }

  for i, door in @doors key i {
    <Pinned
      place={place}
      x={F64(grid.column_of(door.cell)) + 0.5}
      y={F64(grid.row_of(door.cell)) + 0.5}
      class={if door.is_inlet { "door inlet" } else { "door outlet" }}
    >
      if door.is_inlet { "Needs a belt in" } else { "Needs a belt out" }
    </Pinned>
  }
}

view Pinned(place: Placement, x: F64, y: F64, children: view(), ...span) {
  <span style.left="{place.x + x * place.scale}px" style.top="{place.y + y * place.scale}px" ...>
    children()
  </span>
}
