// Bookings made visible: a thread along one batch's journey, and a spark for each new booking. Both
// start at the oven and run backward to the mixer, as the planner does.
import shading { Quad, Rgb, Vec2, smoothstep, srgb }
import ../bakery { Bakery }
import ../floor/station { Station }
import ../rules/batch { Batch }
import ../rules/recipes { Stage }
import ./ink { Figure, Ink, box, stroke }
import ./places { middle_of }

pub const marker = srgb(0x37d6ff)
const booked = srgb(0x7dffd8)

const thread_cells_per_second: F32 = 70
const spark_cells_per_tick: F32 = 5
const spark_length: F32 = 4

pub data Stitch { from: Vec2, to: Vec2, color: Rgb, strength: F32 }

// A rounded box that's drawn round something.
pub data Halo { center: Vec2, half_size: Vec2, rounding: F32, color: Rgb }

pub fn halo_round(station: Station, color: Rgb) -> Halo {
  Halo {
    center: places.center_of(station),
    half_size: places.size_of(station) / 2 + 0.35,
    rounding: if station.stage == :cool { 4.85 } else { 0.8 },
    color,
  }
}

// The cells of the rides to these stages, one after another.
fn cells_of(batch: Batch, stages: [Stage]) -> List<Int> {
  stages.flat_map(stage => batch.step(stage).route)
}

// `strength` is given the number of cells along. There's no stitch across a station.
pub fn stitch(edit stitches: List<Stitch>, cells: [Int], color: Rgb, strength: fn(F32) -> F32) {
  for i in 1..cells.size {
    (from, to) = (middle_of(cells[i - 1]), middle_of(cells[i]))
    if (to - from).length() < 1.5 and strength(F32(i)) > 0 {
      stitches.push(Stitch { from, to, color, strength: strength(F32(i)) })
    }
  }
}

// The thread unrolls in the first second or two after the batch is chosen.
pub fn thread_of(batch: Batch, seconds: F32) -> List<Stitch> {
  var stitches = List<Stitch>()
  (before, after) = (cells_of(batch, [:rise, :bake]).reversed(), cells_of(batch, [:cool, :ship]))
  unrolled = seconds * thread_cells_per_second
  stitch(edit stitches, before, marker, along => smoothstep(0, 3, unrolled - along))
  stitch(
    edit stitches,
    after,
    marker,
    along => smoothstep(0, 3, unrolled - F32(before.size) - along),
  )
  stitches
}

pub fn sparks_of(bakery: Bakery, time: F64) -> List<Stitch> {
  var stitches = List<Stitch>()
  for booking in bakery.recent_bookings {
    batch = bakery.schedule.batches.get(booking.id) else continue
    front = F32(time - F64(booking.time)) * spark_cells_per_tick
    stitch(
      edit stitches,
      cells_of(batch, [:rise, :bake]).reversed(),
      booked,
      along => if along < front { smoothstep(spark_length, 0, front - along) * 0.7 } else { 0 },
    )
  }

  stitches
}

pub Stitch is Figure {
  fn quad(self) -> Quad { Quad.stroke(@from, @to, 0.4) }

  fn paint(self, edit ink: Ink, point: Vec2, _: F32) {
    ink.tint(stroke(point, @from, @to, 0.13 * @strength), @color, @strength)
  }
}

pub Halo is Figure {
  fn quad(self) -> Quad { Quad.rectangle(@center, @half_size * 2 + 1.6, 0) }

  fn paint(self, edit ink: Ink, point: Vec2, _: F32) {
    edge = box(point - @center, @half_size, @rounding)
    if edge > 0 {
      ink.wash(@color, smoothstep(min(0.75, @rounding), 0, edge) * 0.5)
    }

    ink.fill(edge.abs() - 0.08, @color)
  }
}
