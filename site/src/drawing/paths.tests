import ../bakery { Bakery }
import ../rules/clock

fn busy_bakery() -> Bakery {
  var bakery = Bakery()
  bakery.run_until(2 * clock.hour)
  bakery
}

test "a tray never jumps, from the mixer's door to the van's" {
  set_time_limit(120s)
  bakery = busy_bakery()
  tray = each(0, 5)
  for batch in bakery.schedule.batches.values()[..40] {
    var last = middle_of(batch.step(:rise).route[0])
    for quarter in batch.step(:mix).to * 4..batch.step(:ship).to * 4 {
      time = F64(quarter) / 4.0 + F64(tray)
      pose = pose_of(batch, tray, bakery.floor, time) else panic("a tray vanished")
      expect (pose.at - last).length() < 0.55
      last = pose.at
    }
  }
}

test "no two trays are drawn in one place, even inside the stations" {
  set_time_limit(120s)
  bakery = busy_bakery()
  for tick in 0..20 {
    var places_taken = List<Vec2>()
    for _, batch in bakery.schedule.batches {
      for tray in 0..trays_per_batch {
        pose = pose_of(batch, tray, bakery.floor, F64(bakery.now() + tick)) else continue
        expect places_taken.all(other => (other - pose.at).length() > 0.55)
        places_taken.push(pose.at)
      }
    }

    expect places_taken.size > 500
  }
}
