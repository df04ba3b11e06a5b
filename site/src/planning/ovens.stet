// Chooses what goes into an oven. Changing its heat means emptying it, so an oven keeps to the
// recipes of one heat until those of another need it much more.
import ../rules/batch { Batch }
import ../rules/clock { minute }
import ../rules/demand
import ../rules/recipes { Heat, Recipe, stay_limits }
import ../rules/schedule { Schedule }
import ./diary { Diary }
import ./journey { DeadEnds, Planner }
import ../floor/floor { Floor }

// Ovens are booked this far ahead, which is enough for the slowest dough to get to one.
const horizon = 110 * minute
const rush_horizon = 150 * minute

// How many slow searches may fail for one oven and recipe, before the rest are hasty.
const patience = 6

// The next two are tuning values. Nothing derives them, so they can only be judged by trial. As
// they are, the first night misses 426 pieces if it's left alone, and neither is the best for that
// night.

// A search's stride grows by a tick after this many failures in a row at a free deck, so that an
// oven with jammed belts costs little. With 2 that night misses 336, with 8 it's 660, and with no
// growth it's 60.
const failures_per_stride = 4

// A changeover wastes oven time, so the heat that an oven already has counts this many times over.
// With 1 that night misses 828, with 2 it's 306, and with 4 it's 900.
const loyalty = 3

// An oven with nothing booked beyond this will take any heat, sooner than stand idle.
const idle_within = 70 * minute

// Proposes a batch for one oven, from the orders that are waiting, to be in its van by dawn.
pub fn propose(schedule: Schedule, floor: Floor, diary: Diary, oven: Int) -> Batch? {
  claim if result is some(batch) {
    not batch.is_rush and batch.finish() <= clock.dawn_of(schedule.now)
  }

  is_idle = (diary.last_stay(oven)?.cleared else 0) < schedule.now + idle_within
  for heat in heats_by_need(schedule, floor, diary, oven) {
    wanted = Recipe.all.filter(recipe => recipe.heat == heat and backlog(schedule, recipe) > 0)
    for recipe in wanted.sorted_by(it => -backlog(schedule, it)) {
      planner = Planner { floor, diary, recipe, now: schedule.now }
      batch = earliest(planner, oven, schedule.now + horizon) else continue
      if batch.finish() <= clock.dawn_of(schedule.now) { return batch }
    }

    if not is_idle { break }
  }

  none
}

// Proposes a rush order's batch, for whichever oven can take it soonest. It plans around the firm
// bookings alone, since the others will make way. It gets no second chance, so no tick is skipped.
pub fn propose_rush(schedule: Schedule, floor: Floor, recipe: Recipe) -> Batch? {
  claim if result is some(batch) { batch.recipe == recipe and batch.is_rush }

  // It's in an oven within two and a half hours.
  claim if result is some(batch) {
    2 * (batch.step(:bake).from - schedule.now) <= 5 * clock.hour
  }

  var diary = Diary()
  for _, batch in schedule.batches {
    if schedule.is_firm(batch) { diary.add(batch) }
  }

  planner = Planner { floor, diary, recipe, now: schedule.now }
  open = floor.open_stations(:bake)
  var dead_ends = DeadEnds()
  for from in planner.earliest_bake()..=schedule.now + rush_horizon {
    for oven in open {
      batch = planner.journey(oven, from, edit dead_ends) catch _ { continue }
      return Batch { ..batch, is_rush: true }
    }
  }

  none
}

// The time on an oven's deck that the waiting orders of a recipe will take.
fn backlog(schedule: Schedule, recipe: Recipe) -> Int {
  schedule.tally(recipe).waiting * stay_limits(recipe, :bake).least
}

// A heat's need is its backlog for each oven that would be at that heat, if this one were.
fn heats_by_need(schedule: Schedule, floor: Floor, diary: Diary, oven: Int) -> List<Heat> {
  Heat.all.sorted_by(heat => {
    work = Recipe.all.filter(recipe => recipe.heat == heat).sum(it => backlog(schedule, it))
    others = floor.stations.count(
      (id, station) => station.stage == :bake and id != oven and diary.last_stay(id)?.heat == heat
    )
    weight = if diary.last_stay(oven)?.heat == heat { loyalty } else { 1 }

    // A small backlog isn't worth a changeover while it may yet grow, but it mustn't be left out.
    is_stranded = others == 0 and work > 0 and demand.has_closed(schedule.now)
    (not is_stranded, -(work * weight / (others + 1)))
  })
}

// The first journey that's found through an oven. A search that finds no mixer is slow, and enough
// of them would stall the page, so after a few it grows hasty and takes long strides.
fn earliest(planner: Planner, oven: Int, latest: Int) -> Batch? {
  claim if result is some(batch) {
    batch.recipe == planner.recipe and not batch.is_rush and batch.step(:bake).from <= latest
  }

  var from = planner.earliest_bake(), failures = 0, slow_failures = 0, dead_ends = DeadEnds()
  while from <= latest {
    haste = max(slow_failures - patience, 0)
    attempt = Planner { ..planner, is_hasty: haste > 0 }
    return attempt.journey(oven, from, edit dead_ends) catch obstacle {
      failures = if obstacle == :no_deck { 0 } else { failures + 1 }
      if obstacle == :no_mixer { slow_failures += 1 }
      from += 1
        + failures / failures_per_stride
        + (if obstacle == :no_mixer { haste * haste } else { 0 })
      continue
    }
  }

  none
}
