// The bakery that the page shows, and everything that changes it.
import ../bakery { Bakery }
import ../floor/plan { plan_of }
import ../floor/station { Station }
import ../rules/clock
import ../rules/recipes { Recipe }
import ./choice
import ./notices
import ./pace
import ./tabs

pub var bakery: Bakery = tabs.seen.opened()

// Counts everything but time that may have changed the bakery, and so what dawn will bring.
pub var revision = 0

pub fn replace_bakery(take opened: Bakery) {
  @bakery = opened
  @revision += 1
  choice.choose(none)
  pace.reset()
}

pub fn tick() {
  @bakery.tick()
  choice.forget_what_has_gone()
  if @bakery.now() == clock.dawn_of(@bakery.now()) {
    notices.show_dawn(@bakery)
    tabs.save_night()
  }
}

pub fn rush(recipe: Recipe) {
  order = @bakery.rush(recipe) else return notices.show_refusal(@bakery, recipe)
  @revision += 1
  choice.choose(:batch(order.id))
  batch = @bakery.schedule.batches.get(order.id) else return
  notices.show_rush(batch, order.moved)
}

// ## Changing the floor

// A save restarts the other tabs, so there's none unless this very try changes the plan. Comparing
// with the saved plan can't tell, since a station that goes reorders the rest.
fn change_floor<T: Owned>(attempt: fn(edit Bakery) -> T) -> T {
  before = plan_of(@bakery.floor)
  outcome = attempt(edit @bakery)
  after = plan_of(@bakery.floor)
  @revision += 1
  choice.forget_what_has_gone()

  // If the floor was out of date, the saved one takes its place, and this try is lost.
  is_replaced = tabs.catch_up()
  if after != before and not is_replaced { tabs.save_floor(after) }
  outcome
}

pub fn lay_belt(cells: [Int]) {
  if not change_floor(it => it.lay_belt(cells)) { notices.show_belt_not_laid() }
}

pub fn build(station: Station) -> Bool { change_floor(it => it.build(station)) is not none }

pub fn close_belts(cells: [Int]) { change_floor(it => it.close_belts(cells)) }

pub fn set_closed(station: Int, is_closed: Bool) {
  change_floor(it => it.set_closed(station, is_closed))
}

pub fn undo() {
  if @bakery.can_undo() { change_floor(it => it.undo()) }
}
