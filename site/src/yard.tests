import ./rules/samples { sample }

test "a batch that comes while the vans are changing waits for the next to back in" {
  var schedule = Schedule(), yard = Yard([4])
  for line in 0..9 {
    var batch = sample(:milk_bun, 10 + 6 * line, line: line)
    (batch.steps[4].station, batch.steps[4].slot) = (4, line)
    _ = schedule.rush(batch)
  }

  // The eighth fills the first van at 262, the ninth comes at 268, and the next van is in at 290.
  while schedule.now < 300 {
    yard.load(schedule)
    schedule.tick()
    if schedule.now >= 262 {
      expect yard.waiting.get(4)?.load.size == (if schedule.now < 290 { 0 } else { 1 })
    }
  }
}
