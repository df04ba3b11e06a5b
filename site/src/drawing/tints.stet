// The colors that show how busy a belt or a station is.
import shading { Quad, Rgb, Rgba, Vec2, srgb, vec2 }
import ../bakery { Bakery }
import ../traffic { Crowding, crowding_of }
import ./ink { Figure, Ink, box }
import ./places

// They go from light to dark, so they can be told apart without their hues. The page's styles give
// the legend these same colors.
table color_of(crowding: Crowding) -> u32 {
  :quiet   => 0xbfe0f5
  :busy    => 0xe8921c
  :crowded => 0x96103c
}

pub fn tint_for(percent: Int) -> Rgba { srgb(color_of(crowding_of(percent))).opaque() }

// Trays hide a belt for just as long as it's busy, so its tint spreads onto the floor beside it.
pub data Verge { at: Vec2, color: Rgb }

// The crowded ones come last, so that they're on top.
pub fn verges_of(bakery: Bakery) -> List<Verge> {
  var busy = List<Verge>(), crowded = List<Verge>()
  for cell, tile in bakery.floor.tiles {
    if not tile.is_belt() { continue }
    crowding = crowding_of(bakery.belt_percent(cell))
    verge = Verge { at: places.middle_of(cell), color: srgb(color_of(crowding)) }
    match crowding {
      :quiet => {}
      :busy => busy.push(verge)
      :crowded => crowded.push(verge)
    }
  }

  busy + crowded
}

pub Verge is Figure {
  fn quad(self) -> Quad { Quad.square(@at, 1) }

  fn paint(self, edit ink: Ink, point: Vec2, _: F32) {
    ink.fill(box(point - @at, vec2(0.8, 0.8), 0.25), @color)
  }
}
