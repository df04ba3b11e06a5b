// What the browser keeps between visits, which all of its tabs share.
import json { Json }
import ./bakery { Bakery, Night }
import ./floor/layout
import ./floor/plan { Plan }
import ./rules/clock

// A first visit opens a little before midnight, when the floor is already full.
const opening_time = 2 * clock.hour + 45 * clock.minute

// There's no plan until the first floor has been changed. `game` counts the times that the person
// has started over, so a tab can tell that its own game has ended, even if the floor is the same.
// `night_saved_at` tells another tab's dawn from one that the browser has recovered after a crash.
pub type Saved {
  pub readonly plan: Plan? = none,
  pub readonly night: Night = Night {},
  pub readonly night_saved_at: Moment? = none,
  pub readonly game: Size = 0,
}
  // Only starting over goes back to an earlier night, or shrinks a night's orders.
  claim every method except [start_over] { @night >= old @night and @game == old @game }

pub Saved is Json

pub fn Saved.new() -> Saved { Saved {} }

pub fn Saved.start_over(edit self) {
  claim @plan is none and @night == Night { index: 0, demand_percent: 100 } and @game > old @game

  self = Saved { game: @game + 1 }
}

// `game` is the one that the tab is playing. A tab that has slept through a Start over saves
// nothing.
pub fn Saved.keep_floor(edit self, game: Size, plan: Plan) {
  claim identical(self, if game == old @game { Saved { ..old self, plan } } else { old self })

  if game == @game { @plan = plan }
}

// The later night is kept, with its own size of orders. On the same night, the larger orders are.
pub fn Saved.keep_night(edit self, game: Size, night: Night, now: Moment) {
  spec was = old @night
  claim if game != old @game or night.index < was.index {
    @night == was
  } else if night.index > was.index {
    @night == night
  } else {
    @night == Night { ..was, demand_percent: max(was.demand_percent, night.demand_percent) }
  }

  claim identical(@plan, old @plan)

  if game == @game and night > @night { (@night, @night_saved_at) = (night, now) }
}

// Any later visit opens at dusk, since planning hours of work on a poor floor would stall the page.
pub fn Saved.opened(self) -> Bakery {
  claim result.unsettled_night() == @night
  spec is_first_visit = @plan is none and @night == Night { index: 0, demand_percent: 100 }
  claim result.now() == if is_first_visit { 165 * clock.minute } else { @night.index * clock.day }
  claim is_first_visit or result.has_only_first_orders()

  floor = if @plan is some(plan) { plan.built() } else { layout.first_floor() }
  var bakery = Bakery.at_dusk(floor, @night)
  if @plan is none and @night == Night {} { bakery.run_until(opening_time) }
  bakery
}

// Why a tab has to give up its bakery for the one that's saved.
pub type Restart = started_over | floor_changed | night_recovered

// This is for a tab that was loaded at `loaded_at`, knows of `seen`, and has got to `playing`.
pub fn Saved.reason_to_restart(self, seen: Saved, playing: Night, loaded_at: Moment) -> Restart? {
  if @game != seen.game { return :started_over }

  // A tab that kept its own floor would undo the other's work at its next save.
  if @plan != seen.plan { return :floor_changed }

  // A dawn that a crash took comes back after the page opens. Any newer one is another tab's.
  is_from_before = @night_saved_at is some(saved_at) and saved_at < loaded_at
  if @night > playing and is_from_before { :night_recovered } else { none }
}
