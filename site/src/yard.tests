import ./rules/samples { sample }

const dock = 4

// Batches that are delivered to one dock at these times.
fn delivering_at(times: [Int]) -> Schedule {
  var schedule = Schedule()
  for line, time in times {
    var batch = sample(:milk_bun, time - sample(:milk_bun, 0).finish(), line: line)
    (batch.steps[4].station, batch.steps[4].slot) = (dock, line)
    _ = schedule.rush(batch)
  }

  schedule
}

test "a batch that comes while the vans are changing waits for the next to back in" {
  var schedule = delivering_at(List.filled_by(9, i => 220 + 6 * i)), yard = Yard([dock])

  // The eighth fills the first van at 262, the ninth comes at 268, and the next van is in at 290.
  while schedule.now < 300 {
    yard.load(schedule)
    schedule.tick()
    if schedule.now >= 262 {
      expect yard.waiting.get(dock)?.load.size == (if schedule.now < 290 { 0 } else { 1 })
    }
  }
}

type Gap = Int where 1 <= it <= 40

test "whenever batches come, vans arrive empty and carry them all away" (gaps: List<Gap>) {
  var times: List<Int> = [clock.night_length - clock.hour]
  for gap in gaps { times.push(times[times.size - 1] + gap) }

  var schedule = delivering_at(times), yard = Yard([dock]), carried = 0, last_left = 0
  while schedule.now < times[times.size - 1] + 28 * times.size + clock.hour {
    yard.load(schedule)
    schedule.tick()
    for departure in yard.leaving.filter(it => it.time == schedule.now) {
      expect 1 <= departure.van.load.size <= 8 and schedule.now >= last_left + 28
      (carried, last_left) = (carried + departure.van.load.size, schedule.now)
    }

    if schedule.now < last_left + 28 { expect yard.waiting.get(dock)?.load.size == 0 }
  }

  expect carried == times.size
}
