// The vans. One waits at each dock until it's full or the night ends, and then another backs in.
import ./rules/clock
import ./rules/recipes { Recipe }
import ./rules/schedule { Schedule }

pub const batches_per_van = 8

// How long a van takes to drive out of sight, and then the next to back in.
pub const driving_ticks = 14

// `number` counts the vans that have used this dock, and `called` is when the last one left it.
pub data Van { dock: Int, number: Int = 0, load: List<Recipe> = [], called: Int }

pub data Departure { van: Van, time: Int }

pub type Yard { pub readonly waiting: Map<Int, Van>, pub readonly leaving: List<Departure> = [] }

pub fn Yard.new(docks: [Int]) -> Yard {
  Yard { waiting: Map.of(docks, dock => (dock, Van { dock, called: -2 * driving_ticks })) }
}

// Call this just before the schedule's tick, which forgets the batches that it delivers.
pub fn Yard.load(edit self, schedule: Schedule) {
  now = schedule.now + 1
  @leaving.retain(departure => now < departure.time + driving_ticks)
  for _, batch in schedule.batches {
    if batch.finish() == now and edit @waiting.get(batch.step(:ship).station) is some(van) {
      van.load.push(batch.recipe)
    }
  }

  is_morning = now >= clock.dawn_of(now)
  for dock in @waiting.keys() {
    van = @waiting.get(dock) else continue
    is_parked = now >= van.called + 2 * driving_ticks
    if van.load.size >= batches_per_van or (is_morning and is_parked and not van.load.is_empty()) {
      @leaving.push(Departure { van, time: now })
      @waiting[dock] = Van { dock, number: van.number + 1, called: now }
    }
  }
}
