// The bakery that the page shows, and the clock that runs it.
import widgets/toasts
import ../bakery { Bakery }
import ../ledger { ledger_of }
import ../rules/clock

const ticks_per_second = 4.0

// Nothing happens by day, so that goes by in about twelve seconds.
const resting_ticks_per_second = 220.0

// The page opens a little before midnight, when the floor is already full.
const opening_time = 2 * clock.hour + 45 * clock.minute

pub table Speed | label: Str            | factor: Int {
  paused        | "Pause"               | 0
  normal        | "Normal speed"        | 1
  quick         | "Three times as fast" | 3
  racing        | "Ten times as fast"   | 10
}

pub var bakery = opened()
pub var speed = Speed.normal

// How far it is from one tick to the next.
var fraction = 0.0

fn opened() -> Bakery {
  var first = Bakery()
  first.run_until(opening_time)
  first
}

pub fn time() -> F64 { F64(@bakery.now()) + @fraction }

pub fn set_speed(chosen: Speed) { @speed = chosen }

pub fn advance(seconds: F64) {
  if @speed == :paused { return }
  pace = if @bakery.is_resting() {
    resting_ticks_per_second
  } else {
    ticks_per_second * F64(@speed.factor)
  }

  @fraction += seconds * pace
  while @fraction >= 1.0 {
    @fraction -= 1.0
    @bakery.tick()
    if @bakery.now() == clock.dawn_of(@bakery.now()) { report_night() }
  }
}

fn report_night() {
  ledger = ledger_of(@bakery)
  delivered = "Dawn. {ledger.pieces(:delivered).with_commas()} pieces are on their way"
  if ledger.pieces(:missed) == 0 {
    toasts.show(
      "{delivered}, and none was missed. Tomorrow's orders will be larger.",
      kind: :success,
      duration: 20s,
    )
  } else {
    missed = "{ledger.pieces(:missed).with_commas()} found no oven in time"
    toasts.show(
      "{delivered}, but {missed}. Add ovens or belts before tonight.",
      kind: :warning,
      duration: 20s,
    )
  }
}
