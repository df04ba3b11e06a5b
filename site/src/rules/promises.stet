// What the schedule's rules mean for a single tray at a single moment. These are worded as the
// harms that must never happen, so they'd catch a rule that was stated wrongly.
import ./batch { Tray }
import ./recipes { Stage, longest_ride, stay_limits }
import ./schedule { Schedule, spares_firm_batches }

pub proof fn one_heat_in_an_oven(schedule: Schedule, time: Size, first: Tray, second: Tray) {
  claim every _, a in schedule.batches {
    every _, b in schedule.batches {
      if a.step(:bake).holds(first, time)
          and b.step(:bake).holds(second, time)
          and a.step(:bake).station == b.step(:bake).station {
        a.recipe.heat.celsius == b.recipe.heat.celsius
      }
    }
  }
}

pub proof fn batches_never_collide(schedule: Schedule, time: Size, first: Tray, second: Tray) {
  claim every i, a in schedule.batches {
    every j, b in schedule.batches {
      every ride in a.steps {
        every other in b.steps {
          if i != j and ride.cell_under(first, time) is some(cell) {
            other.cell_under(second, time) != cell
          }
        }
      }
    }
  }
}

pub proof fn a_train_never_meets_itself(schedule: Schedule, time: Size, first: Tray, second: Tray) {
  claim every _, batch in schedule.batches {
    every ride in batch.steps {
      every other in batch.steps {
        if first != second and ride.cell_under(first, time) is some(cell) {
          other.cell_under(second, time) != cell
        }
      }
    }
  }
}

// A tray that comes out of a station is on a belt, and not already in the next one.
pub proof fn no_tray_skips_a_ride(schedule: Schedule, stage: Stage, tray: Tray) {
  claim every _, batch in schedule.batches {
    if stage != :mix {
      batch.step(stage).cell_under(tray, batch.steps[Int(stage) - 1].to + tray) is not none
    }
  }
}

// From the mixer to the van, a tray is always in exactly one station or on exactly one ride.
pub proof fn no_tray_is_lost(schedule: Schedule, time: Size, tray: Tray) {
  claim every _, batch in schedule.batches {
    if batch.start() <= time - tray < batch.step(:ship).to {
      batch.steps.count(step => step.holds(tray, time))
          + batch.steps.count(step => step.cell_under(tray, time) is not none)
        == 1
    }
  }
}

pub proof fn batches_never_share_a_slot(schedule: Schedule, time: Size, first: Tray, second: Tray) {
  claim every i, a in schedule.batches {
    every j, b in schedule.batches {
      every stay in a.steps {
        every other in b.steps {
          if i != j and stay.holds(first, time) and other.holds(second, time) {
            stay.station != other.station or stay.slot != other.slot
          }
        }
      }
    }
  }
}

// Nothing is cut short or left too long, either in a station or between one and the next.
pub proof fn nothing_spoils(schedule: Schedule, stage: Stage) {
  claim every _, batch in schedule.batches {
    spec limits = stay_limits(batch.recipe, stage)
    limits.least <= batch.step(stage).to - batch.step(stage).from <= limits.most
  }

  claim every _, batch in schedule.batches {
    if stage != :mix {
      spec between = batch.step(stage).from - batch.steps[Int(stage) - 1].to
      0 <= between <= longest_ride(batch.recipe.family, stage)
    }
  }
}

// The schedule's rules go by a batch's `start` and `finish`. This ties them to its trays: once one
// has been in any station, the batch keeps its bookings for as long as any is in a station.
pub proof fn no_tray_outlives_its_booking(
  before: Schedule,
  after: Schedule,
  first: Tray,
  second: Tray,
) {
  require spares_firm_batches(before, after)
  claim every id, batch in before.batches {
    if batch.steps.any(step => step.holds(first, before.now))
        and batch.steps.any(step => step.holds(second, after.now)) {
      after.batches.get(id) == batch
    }
  }
}
