// The bakery that the page shows, and the clock that runs it.
import ../bakery { Bakery }
import ../rules/clock

const ticks_per_second = 4.0

// Nothing happens by day, so that goes by in about twelve seconds.
const resting_ticks_per_second = 220.0

// The page opens a little before midnight, when the floor is already full.
const opening_time = 2 * clock.hour + 45 * clock.minute

pub var bakery = opened()

// How far it is from one tick to the next.
var fraction = 0.0

fn opened() -> Bakery {
  var first = Bakery()
  first.run_until(opening_time)
  first
}

pub fn time() -> F64 { F64(@bakery.now()) + @fraction }

pub fn advance(seconds: F64) {
  @fraction += seconds
    * (if @bakery.is_resting() { resting_ticks_per_second } else { ticks_per_second })
  while @fraction >= 1.0 {
    @fraction -= 1.0
    @bakery.tick()
  }
}
