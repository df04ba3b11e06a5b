// What the browser keeps between visits, which all of its tabs share.
import json { Json }
import ./bakery { Bakery, Night }
import ./floor/layout
import ./floor/plan { Plan }
import ./rules/clock

// A first visit opens a little before midnight, when the floor is already full.
const opening_time = 2 * clock.hour + 45 * clock.minute

// There's no plan until the first floor has been changed.
pub type Saved { pub readonly plan: Plan? = none, pub readonly night: Night = Night {} }
  // Nothing that a tab saves goes back to an earlier night, or shrinks a night's orders.
  claim every method { @night >= old @night }

pub Saved is Json

pub fn Saved.new() -> Saved { Saved {} }

pub fn Saved.keep_floor(edit self, plan: Plan) {
  claim identical(self, Saved { ..old self, plan })

  @plan = plan
}

// The later night is kept, with its own size of orders. On the same night, the larger orders are.
pub fn Saved.keep_night(edit self, night: Night) {
  spec was = old @night
  claim @night.index == max(was.index, night.index)
  claim if was.index == night.index {
    @night.demand_percent == max(was.demand_percent, night.demand_percent)
  } else {
    @night == was or @night == night
  }

  claim identical(@plan, old @plan)

  if night > @night { @night = night }
}

// Any later visit opens at dusk, since planning hours of work on a poor floor would stall the page.
pub fn Saved.opened(self) -> Bakery {
  claim result.unsettled_night() == @night
  claim result.now()
    == if @plan is none and @night == Night {} {
      165 * clock.minute
    } else {
      @night.index * clock.day
    }

  floor = if @plan is some(plan) { plan.built() } else { layout.first_floor() }
  var bakery = Bakery.at_dusk(floor, @night)
  if @plan is none and @night == Night {} { bakery.run_until(opening_time) }
  bakery
}
