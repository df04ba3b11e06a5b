// The batch, station or cell of belt that has been chosen, which has a card and is marked.
import ../drawing/overlay { Subject }
import ./game

pub var chosen: Subject? = none
pub var seconds_since_chosen = 0.0

pub fn choose(subject: Subject?) {
  (@chosen, @seconds_since_chosen) = (subject, 0.0)
  forget_what_has_gone()
}

// These are real seconds, which pass even while the bakery is paused.
pub fn advance(seconds: F64) { @seconds_since_chosen += seconds }

pub fn forget_what_has_gone() {
  subject = @chosen else return
  is_there = match subject {
    :batch(id) => game.bakery.schedule.batches.has(id)
    :station(id) => game.bakery.floor.stations.has(id)
    :belt(cell) => game.bakery.floor.tiles[cell].is_belt()
  }

  if not is_there { @chosen = none }
}
