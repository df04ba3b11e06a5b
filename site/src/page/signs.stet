// Words that are pinned to places on the floor.
import extra/gestures { Placement }
import ../floor/connections { LooseDoor }
import ./choice
import ./game
import ./labels { label_height, label_width, labels_for }

data Sign { key text: Str, column: F64 }

const signs = [
  Sign { text: "Mixers", column: 6.0 },
  Sign { text: "Rising rooms", column: 24.0 },
  Sign { text: "Ovens", column: 55.0 },
  Sign { text: "Cooling spirals", column: 86.5 },
  Sign { text: "Vans", column: 104.0 },
]

fn wording_of(door: LooseDoor) -> Str {
  if door.is_too_far { return "Belt too long" }
  if door.is_inlet { "Needs a belt in" } else { "Needs a belt out" }
}

pub view Signs(place: Placement) {
  for sign in signs {
    <Pinned place={place} x={sign.column * place.scale} y={-0.35 * place.scale} class="sign">
      {sign.text}
    </Pinned>
  }

  marked: Int? = if choice.chosen is some(:belt(cell)) { cell } else { none }

  for i, label in labels_for(game.bakery.survey.loose_doors, marked, place.scale) key i {
    <Pinned
      place={place}
      x={label.area.left}
      y={label.area.top}
      class="door"
      style.width="{label_width}px"
      style.height="{label_height}px"
    >
      {wording_of(label.door)}
    </Pinned>
  }
}

// `x` and `y` are in pixels from the floor's north-west corner.
view Pinned(place: Placement, x: F64, y: F64, children: view(), ...span) {
  <span style.left="{place.x + x}px" style.top="{place.y + y}px" ...>children()</span>
}
