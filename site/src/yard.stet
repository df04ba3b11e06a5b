// The vans. One waits at each dock until it's full or the night ends, and then another backs in.
import ./rules/clock
import ./rules/recipes { Recipe }
import ./rules/schedule { Schedule }

pub const batches_per_van = 8

// How long a van takes to drive out of sight, and then the next to back in.
pub const driving_ticks = 14

// `number` counts the vans that have used this dock, and `called` is when the last one left it.
// `stacked` is the bread that's waiting for it under the awning.
pub data Van {
  dock: Int,
  number: Int = 0,
  load: List<Recipe> = [],
  stacked: List<Recipe> = [],
  called: Int,
}

pub data Departure { van: Van, time: Int }

pub type Yard { pub readonly waiting: Map<Int, Van>, pub readonly leaving: List<Departure> = [] }

pub fn Yard.new(docks: [Int]) -> Yard {
  Yard { waiting: Map.of(docks, dock => (dock, Van { dock, called: -2 * driving_ticks })) }
}

// Call this just before the schedule's tick, which forgets the batches that it delivers.
pub fn Yard.load(edit self, schedule: Schedule) {
  now = schedule.now + 1
  @leaving.retain(departure => now < departure.time + driving_ticks)
  for _, batch in schedule.batches {
    if batch.finish() != now { continue }
    edit van = @waiting.get(batch.step(:ship).station) else panic("a dock has no van")
    van.stacked.push(batch.recipe)
  }

  is_morning = now >= clock.dawn_of(now)
  for dock, edit van in @waiting {
    if now < van.called + 2 * driving_ticks { continue }
    while van.load.size < batches_per_van and not van.stacked.is_empty() {
      van.load.push(van.stacked.remove(0))
    }

    if van.load.size == batches_per_van or (is_morning and not van.load.is_empty()) {
      next = Van {
        dock,
        number: van.number + 1,
        stacked: replace(edit van.stacked, []),
        called: now,
      }

      @leaving.push(Departure { van: replace(edit van, next), time: now })
    }
  }
}
