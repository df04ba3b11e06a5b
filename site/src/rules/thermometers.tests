import ./samples { in_shared_oven }

// The shared oven's reading at each tick, from the first.
fn readings_with(batches: [Batch]) -> List<Int> {
  var schedule = Schedule(), thermometers = Thermometers(), readings = List<Int>()
  for batch in batches { _ = schedule.rush(batch) }
  for _ in 0..500 {
    readings.push(thermometers.celsius(batches[0].step(:bake).station))
    schedule.tick()
    thermometers.follow(schedule)
  }

  readings
}

test "an oven warms by four degrees a tick, and cools to the room's once its last tray is out" {
  // The buns bake for 45 ticks and take 6 to leave.
  readings = readings_with([in_shared_oven(:milk_bun, 200, 0)])
  expect [0, 1, 39, 40, 250, 251, 289, 290, 499].map(time => readings[time])
    == [20, 24, 176, 180, 180, 176, 24, 20, 20]
}

test "an oven is ready after the shortest changeover, whichever batch was booked first" {
  (buns, baguettes) = (in_shared_oven(:milk_bun, 200, 0), in_shared_oven(:baguette, 269, 1))
  readings = readings_with(if each(false, true) { [buns, baguettes] } else { [baguettes, buns] })
  expect readings[200..251].all(celsius => celsius == 180)
  expect readings[269..335].all(celsius => celsius == 240)
}
