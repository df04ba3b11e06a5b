// The bookings, sorted by place, so that the planner can ask quickly what's free. A mistake here
// can't break the schedule's rules, since the schedule checks each proposal for itself.
import ../floor/grid
import ../rules/batch { Batch }
import ../rules/recipes { Heat, changeover, trays_per_batch }

// A slot is taken from `from` until `cleared`.
pub data Stay { slot: Int, from: Int, cleared: Int, heat: Heat }

// `passages` has, for each cell, the times at which a train's first tray gets there, in order.
pub type Diary { passages: List<List<Int>>, stays: Map<Int, List<Stay>> }

pub fn Diary.new() -> Diary {
  Diary { passages: List.filled(grid.cell_count, List<Int>()), stays: Map() }
}

pub fn Diary.add(edit self, batch: Batch) {
  for step in batch.steps {
    for i, cell in step.route {
      time = step.departure() + i
      @passages[cell].insert(@passages[cell].partition_point(other => other < time), time)
    }

    @stays.get_or_insert(step.station, []).push(Stay {
      slot: step.slot,
      from: step.from,
      cleared: step.cleared(),
      heat: batch.recipe.heat,
    })
  }
}

// Whether a whole train can pass over a cell, if its first tray gets there at `time`.
pub fn Diary.is_clear(self, cell: Int, time: Int) -> Bool {
  times = @passages[cell]
  next = times.get(times.partition_point(other => other <= time - trays_per_batch)) else return true
  next >= time + trays_per_batch
}

pub fn Diary.is_belt_booked(self, cell: Int, now: Int) -> Bool {
  @passages[cell].last() is some(time) and time + trays_per_batch >= now
}

// The stay that ends last at a station.
pub fn Diary.last_stay(self, station: Int) -> Stay? {
  (try @stays.get(station)).max_by(stay => stay.cleared)
}

// The stay that's under way at a station, or else the next to begin.
pub fn Diary.next_stay(self, station: Int, now: Int) -> Stay? {
  (try @stays.get(station)).filter(stay => stay.cleared > now).min_by(stay => stay.from)
}

// The first of a station's slots that's free for a batch to go in at `from` and out at `to`.
pub fn Diary.free_slot(self, station: Int, slot_count: Int, from: Int, to: Int) -> Int? {
  stays = @stays.get(station) else return 0
  var taken: u32 = 0
  for stay in stays {
    if stay.from < to + trays_per_batch and from < stay.cleared { taken |= u32(1) << stay.slot }
  }

  for slot in 0..slot_count {
    if (taken & (u32(1) << slot)) == 0 { return slot }
  }

  none
}

pub fn Diary.allows_heat(self, oven: Int, heat: Heat, from: Int, to: Int) -> Bool {
  stays = @stays.get(oven) else return true
  stays.all(stay => {
    gap = changeover(stay.heat, heat)
    stay.heat == heat or stay.cleared + gap <= from or to + trays_per_batch + gap <= stay.from
  })
}
