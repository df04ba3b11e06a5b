// What this tab saves, and how it follows what the others have saved.
import storage
import ../floor/layout
import ../floor/plan { Plan, plan_of }
import ../saving { Saved }
import ./game
import ./notices

live saved = storage.slot("floor", Saved(), area: :unsent, on.outside_change: follow_news())

// What this tab opened with, and its own changes to the floor since then.
pub var seen = @saved.value
var loaded_at = Clock.now()

// ## Saving

pub fn save_night() {
  (number, night, now) = (@seen.game, game.bakery.unsettled_night(), Clock.now())
  @saved.change(it => it.keep_night(number, night, now))
}

// Call `catch_up` first, or this could write over a floor that the tab hasn't heard of.
pub fn save_floor(plan: Plan) {
  if plan == (@saved.value.plan else plan_of(layout.first_floor())) { return }
  number = @seen.game
  @seen.keep_floor(number, plan)
  @saved.change(it => it.keep_floor(number, plan))
}

pub fn start_over() {
  @saved.change(it => it.start_over())
  restart()
}

// ## Following

// Follows any save that this tab has missed. It's true if that has replaced the bakery.
pub fn catch_up() -> Bool {
  before = @seen
  @saved.read_again()
  @seen != before
}

fn follow_news() {
  defend_own_dawn()
  playing = game.bakery.unsettled_night()
  reason = @saved.value.reason_to_restart(@seen, playing, @loaded_at) else return
  restart()
  notices.show_restart(reason)
}

// The news may have crossed with this tab's dawn, and mustn't take it back a night.
fn defend_own_dawn() {
  if @saved.value.night < game.bakery.unsettled_night() { save_night() }
}

fn restart() {
  @seen = @saved.value
  game.replace_bakery(@seen.opened())
}
