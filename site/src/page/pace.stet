// Turns the seconds between frames into the bakery's ticks, at the speed that's been set.
import ./game

const ticks_per_second = 4.0

// Nothing happens by day, so that goes by in about twelve seconds.
const resting_ticks_per_second = 220.0

pub table Speed | label: Str            | factor: Int {
  paused        | "Pause"               | 0
  normal        | "Normal speed"        | 1
  quick         | "Three times as fast" | 3
  racing        | "Ten times as fast"   | 10
}

pub var speed = Speed.normal

// How far it is from one tick to the next.
var fraction = 0.0

pub fn time() -> F64 { F64(game.bakery.now()) + @fraction }

pub fn set_speed(wanted: Speed) { @speed = wanted }

// A bakery that has just been opened doesn't get the time that was owed to the last.
pub fn reset() { @fraction = 0.0 }

pub fn advance(seconds: F64) {
  if @speed == :paused { return }
  rate = if game.bakery.is_resting() {
    resting_ticks_per_second
  } else {
    ticks_per_second * F64(@speed.factor)
  }

  @fraction += seconds * rate
  while @fraction >= 1.0 {
    @fraction -= 1.0
    game.tick()
  }
}
