// The bakery that the page shows, and what's saved of it.
import storage
import widgets/toasts
import ../bakery { Bakery }
import ../floor/layout
import ../floor/plan { plan_of }
import ../floor/station { Station }
import ../rules/clock
import ../rules/recipes { Recipe }
import ../saving { Saved }
import ./choice
import ./notices
import ./pace

live saved = storage.slot("floor", Saved(), area: :unsent, on.outside_change: follow_other_tab())

// What this tab opened with, and its own changes to the floor since then.
var seen = @saved.value
var loaded_at = Clock.now()

pub var bakery: Bakery = @saved.value.opened()

// Counts everything but time that may have changed the bakery, and so what dawn will bring.
pub var revision = 0

fn reopen() {
  @seen = @saved.value
  @bakery = @seen.opened()
  @revision += 1
  choice.choose(none)
  pace.reset()
}

// A tab that kept its own floor would undo the other's work at its next save.
fn follow_other_tab() {
  // The news may have crossed with this tab's dawn, and mustn't take it back a night.
  if @saved.value.night < @bakery.unsettled_night() { save_night() }

  if @saved.value.game != @seen.game {
    reopen()
    toasts.show("You started over in another tab, so it's the first night again.", duration: 4s)
  } else if @saved.value.plan != @seen.plan {
    reopen()
    toasts.show("The floor was changed in another tab, so the night has begun again.", duration: 4s)
  } else if @saved.value.night > @bakery.unsettled_night()
      and @saved.value.night_saved_at is some(saved_at)
      and saved_at < @loaded_at {
    // This isn't another tab's dawn. It's one that a crash took, which comes back after the page
    // opens.
    reopen()
  }
}

pub fn start_over() {
  @saved.change(it => it.start_over())
  reopen()
}

// A save restarts the other tabs, so there's none unless this very try changes the plan. Comparing
// with the saved plan can't tell, since a station that goes reorders the rest.
fn change_floor<T: Owned>(attempt: fn(edit Bakery) -> T) -> T {
  before = plan_of(@bakery.floor)
  outcome = attempt(edit @bakery)
  is_changed = plan_of(@bakery.floor) != before
  @revision += 1
  choice.forget_what_has_gone()

  // If this tab has missed another's change, it follows that now, and not partway through the save.
  @saved.read_again()
  latest = plan_of(@bakery.floor)
  if is_changed and latest != (@saved.value.plan else plan_of(layout.first_floor())) {
    game = @seen.game
    @seen.keep_floor(game, latest)
    @saved.change(it => it.keep_floor(game, latest))
  }

  outcome
}

fn save_night() {
  (game, night, now) = (@seen.game, @bakery.unsettled_night(), Clock.now())
  @saved.change(it => it.keep_night(game, night, now))
}

pub fn tick() {
  @bakery.tick()
  choice.forget_what_has_gone()
  if @bakery.now() == clock.dawn_of(@bakery.now()) {
    notices.show_dawn(@bakery)
    save_night()
  }
}

pub fn rush(recipe: Recipe) {
  order = @bakery.rush(recipe) else return notices.show_refusal(@bakery, recipe)
  @revision += 1
  choice.choose(:batch(order.id))
  batch = @bakery.schedule.batches.get(order.id) else return
  notices.show_rush(batch, order.moved)
}

pub fn lay_belt(cells: [Int]) {
  if not change_floor(it => it.lay_belt(cells)) { notices.show_belt_not_laid() }
}

pub fn build(station: Station) -> Bool { change_floor(it => it.build(station)) is not none }

pub fn close_belts(cells: [Int]) { change_floor(it => it.close_belts(cells)) }

pub fn set_closed(station: Int, is_closed: Bool) {
  change_floor(it => it.set_closed(station, is_closed))
}

pub fn undo() {
  if @bakery.can_undo() { change_floor(it => it.undo()) }
}
