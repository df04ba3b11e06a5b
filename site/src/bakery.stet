// The whole bakery: what it holds, the rules that every change to it keeps, and one tick of its
// clock. Its parts have the rest.
part bakery/nights, bakery/booking, bakery/building, bakery/undo, bakery/tape

import json { Json }
import ./floor/floor { Floor, Link }
import ./floor/connections { Survey, survey_of }
import ./floor/layout
import ./floor/station { Station }
import ./planning/diary { Diary }
import ./planning/ovens
import ./rules/batch { Batch, Step, Tray, can_coexist }
import ./rules/clock
import ./rules/demand
import ./rules/recipes { Recipe, trays_per_batch }
import ./rules/schedule {
  Schedule, Tally, count_of, is_balanced, is_rebooked, mixes_only_what_was_booked,
  spares_firm_batches,
}
import ./rules/thermometers { Thermometers }
import ./traffic { Traffic }
import ./yard { Yard }

pub type Bakery {
  pub readonly schedule: Schedule,
  pub readonly floor: Floor,
  pub readonly survey: Survey,
  pub readonly yard: Yard,
  pub readonly demand_percent: Size,
  pub readonly recent_bookings: List<RecentBooking> = [],
  traffic: Traffic = Traffic(),
  diary: Diary = Diary(),
  thermometers: Thermometers = Thermometers(),
  tallies_at_dusk: [Tally; 6] = [Tally {}; 6],

  // The floor just before the last belt or station was built, for as long as that can be undone.
  earlier_floor: Floor? = none,
}
  // Tonight's count leaves out only orders that were delivered or missed, so it still adds up.
  claim every recipe: Recipe {
    is_settled(@tallies_at_dusk[Int(recipe)], @schedule.tally(recipe))
  }
  // A standing order that has a booking is in its van by dawn.
  claim every _, batch in @schedule.batches {
    batch.is_rush or batch.finish() <= clock.dawn_of(@schedule.now)
  }
  // Every oven will be at the right heat for each batch that's booked in it.
  claim @thermometers.are_in_time(@schedule.batches, @schedule.now)
  // The page changes a bakery only by its methods, so these hold whatever a person does.
  claim every method { spares_firm_batches(old @schedule, @schedule) }
  claim every method { mixes_only_what_was_booked(old @schedule, @schedule) }
  // Only a dawn changes the night that's to be played, as `tick` claims.
  claim every method except [run_until, tick, move_clock, begin_night, end_night] {
    keeps_its_night(old self, self)
  }
  // Only time and rush orders change what's been ordered, delivered or missed. `tick` and `rush`
  // claim just how, and the other exceptions repeat a tick or are parts of one.
  claim every method except [
    run_until,
    tick,
    move_clock,
    begin_night,
    end_night,
    take_orders,
    rush,
  ] {
    @now() == old @now()
      and @demand_percent == old @demand_percent
      and every it: Recipe { is_rebooked(@tonight(it), old @tonight(it), 0) }
  }
  // Time and rush orders leave the step that can be undone.
  claim every method except [lay_belt, build, close_belts, set_closed, undo] {
    identical(@earlier_floor, old @earlier_floor)
  }

pub fn Bakery.new() -> Bakery { Bakery.at_dusk(layout.first_floor(), Night {}) }

pub fn Bakery.at_dusk(floor: Floor, night: Night) -> Bakery {
  claim result.now() == night.index * clock.day and result.unsettled_night() == night
  claim result.has_only_first_orders()

  var bakery = Bakery {
    schedule: Schedule(now: night.index * clock.day),
    demand_percent: night.demand_percent,
    floor,
    survey: survey_of(floor),
    yard: Yard(floor.open_stations(:ship)),
  }

  bakery.take_orders()
  bakery
}

pub fn Bakery.now(self) -> Int { @schedule.now }

pub fn Bakery.run_until(edit self, time: Int) {
  claim @now() == max(time, old @now())
  claim if time < clock.dawn_of(old @now()) { keeps_its_night(old self, self) }

  while @now() < time { @tick() }
}

pub fn Bakery.tick(edit self) {
  claim @now() == old @now() + 1
  claim every it: Recipe { counts_a_tick(old self, self, it) }
  claim @demand_percent == next_demand(old self)
  claim settles_only_at_dawn(old self, self)

  // At dawn, nothing is left waiting, and only rush orders are still on their way.
  claim if is_dawn(@now()) {
    (every it: Recipe { @tonight(it).waiting == 0 })
      and every _, batch in @schedule.batches { batch.is_rush }
  }

  @yard.load(@schedule)
  @move_clock()
  @traffic.record(@schedule)
  if @now() % diary_life == 0 { @rewrite_diary() }
  now = @now()
  @recent_bookings.retain(booking => booking.time + recent_ticks > now)
  @fill_next_oven()
  @clear_what_is_closed()
}

pub fn Bakery.celsius(self, oven: Int) -> Int { @thermometers.celsius(oven) }

pub fn Bakery.belt_percent(self, cell: Int) -> Int { @traffic.of_belt(cell, @now()).percent() }

// How busy one or more stations are together.
pub fn Bakery.stations_percent(self, ids: [Int]) -> Int {
  @traffic.of_stations(ids, @floor, @now()).percent()
}

pub fn Bakery.busiest_belt(self) -> Int? { @traffic.busiest_belt(@floor, @now()) }

pub proof fn no_tray_bakes_at_the_wrong_heat(bakery: Bakery, tray: Tray) {
  claim every _, batch in bakery.schedule.batches {
    if batch.step(:bake).holds(tray, bakery.now()) {
      bakery.celsius(batch.step(:bake).station) == batch.recipe.heat.celsius
    }
  }
}
