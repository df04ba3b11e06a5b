// How hot the ovens are. They follow the bookings alone, so an oven that's being removed stays hot
// for as long as dough is counting on it.
import ./batch { Batch, can_coexist }
import ./recipes { Heat }
import ./schedule { Schedule }

const room_celsius = 20

// This is a little quicker than a changeover allows for.
const degrees_per_tick = 4

type Celsius = Int where room_celsius <= it <= Heat.fierce.celsius

// An oven that has no reading is as cold as the room.
pub type Thermometers { readings: Map<Int, Celsius> = Map() }

pub fn Thermometers.new() -> Thermometers { Thermometers {} }

pub fn Thermometers.celsius(self, oven: Int) -> Celsius { @readings.get(oven) else room_celsius }

// Whether an oven that's this hot can reach a batch's heat in time, or is at it if that's come.
spec fn is_in_time(celsius: Int, batch: Batch, now: Int) -> Bool {
  bake = batch.step(:bake)
  bake.cleared() <= now
    or (celsius - batch.recipe.heat.celsius).abs() <= degrees_per_tick * max(bake.from - now, 0)
}

pub spec fn Thermometers.are_in_time(self, batches: Map<Int, Batch>, now: Int) -> Bool {
  every _, batch in batches { is_in_time(@celsius(batch.step(:bake).station), batch, now) }
}

// Call this just after the schedule's tick. Each oven heads for the heat of its next batch, or
// cools if it has none.
pub fn Thermometers.follow(edit self, schedule: Schedule) {
  proved require @are_in_time(schedule.batches, schedule.now - 1)
  claim @are_in_time(schedule.batches, schedule.now)

  next = next_bakes(schedule)
  var readings = Map<Int, Celsius>()
  for oven, celsius in @readings {
    if celsius > room_celsius { readings[oven] = toward(celsius, room_celsius) }
  }

  for oven, bake in next {
    invariant every done, its in next {
      _rest.has(done) or readings.get(done) == toward(@celsius(done), its.heat.celsius)
    }

    readings[oven] = toward(@celsius(oven), bake.heat.celsius)
  }

  prove every _, batch in schedule.batches {
    spec oven = batch.step(:bake).station
    is_in_time(readings.get(oven) else room_celsius, batch, schedule.now)
  } by {
    if next.get(batch.step(:bake).station) is some(bake)
        and schedule.batches.get(bake.id) is some(first)
        and batch.step(:bake).cleared() > schedule.now {
      next_heat_suits_later_batches(@celsius(batch.step(:bake).station), first, batch, schedule.now)
    }
  }

  @readings = readings
}

// If a later batch needs another heat, the changeover leaves time to get there from the first's.
proof fn next_heat_suits_later_batches(celsius: Celsius, first: Batch, later: Batch, now: Int) {
  require first.step(:bake).station == later.step(:bake).station
  require first.step(:bake).from <= later.step(:bake).from and first.step(:bake).cleared() > now
  require first.keeps_recipe()
    and later.keeps_recipe()
    and (first == later or can_coexist(first, later))
  require is_in_time(celsius, first, now - 1) and is_in_time(celsius, later, now - 1)
  claim is_in_time(toward(celsius, first.recipe.heat.celsius), later, now)
}

fn toward(celsius: Celsius, wanted: Celsius) -> Celsius {
  celsius + (wanted - celsius).clamp(-degrees_per_tick, degrees_per_tick)
}

// `id` is that of its batch.
data Bake { id: Int, from: Int, heat: Heat }

// For each oven, the bake that's under way, or else the next to begin.
fn next_bakes(schedule: Schedule) -> Map<Int, Bake> {
  claim every oven, bake in result { is_booked(schedule, oven, bake) }
  claim every _, batch in schedule.batches { has_none_before(result, batch, schedule.now) }

  var next = Map<Int, Bake>()
  for id, batch in schedule.batches {
    step = batch.step(:bake)
    if step.cleared() <= schedule.now { continue }
    if next.get(step.station) is some(other) and other.from <= step.from { continue }
    next[step.station] = Bake { id, from: step.from, heat: batch.recipe.heat }
  }

  next
}

spec fn is_booked(schedule: Schedule, oven: Int, bake: Bake) -> Bool {
  batch = schedule.batches.get(bake.id) else return false
  step = batch.step(:bake)
  step.station == oven
    and step.from == bake.from
    and batch.recipe.heat == bake.heat
    and step.cleared() > schedule.now
}

spec fn has_none_before(next: Map<Int, Bake>, batch: Batch, now: Int) -> Bool {
  step = batch.step(:bake)
  step.cleared() <= now or (next.get(step.station) is some(bake) and bake.from <= step.from)
}
