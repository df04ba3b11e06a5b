// What the page says about a rush order, a belt that wasn't all laid, dawn and a restart.
import widgets/toasts
import ../bakery { Bakery }
import ../forecast { missed_tonight }
import ../ledger { ledger_of }
import ../rules/batch { Batch }
import ../rules/clock
import ../rules/recipes { Recipe, Stage }
import ../saving { Restart }

// `moved` is how many unmixed batches made way for it.
pub fn show_rush(batch: Batch, moved: Int) {
  promise = "{batch.recipe.title} will be in the van by {clock.time_of_day(batch.finish())}"
  others = moved.with_noun("unmixed batch", "unmixed batches")
  toasts.show(if moved == 0 { "{promise}." } else { "{promise}, ahead of {others}." }, duration: 4s)
}

pub fn show_refusal(bakery: Bakery, recipe: Recipe) {
  reason = if bakery.floor.missing_stage() is some(stage) {
    say_none_is_open(stage)
  } else if not bakery.survey.bakeable.has(recipe) {
    "The belts don't join up for that recipe, or a ride would be too long."
  } else {
    "There's no way to bake that soon without spoiling other dough."
  }

  toasts.show(reason, kind: :warning)
}

fn say_none_is_open(stage: Stage) -> Text { "There's no open {stage.station}." }

pub fn show_belt_not_laid() {
  toasts.show(
    "Part of that wasn't laid, since a belt runs the other way. Remove that one, and draw again once it's gone.",
    kind: :warning,
    duration: 8s,
  )
}

pub fn show_dawn(bakery: Bakery) {
  ledger = ledger_of(bakery)
  delivered = "Dawn. {ledger.pieces(:delivered).with_commas()} pieces are on their way"
  if ledger.pieces(:missed) == 0 {
    toasts.show(
      "{delivered}, and none was missed. Tomorrow's orders will be larger.",
      kind: :success,
      duration: 20s,
    )
  } else {
    missed = missed_tonight(bakery)
    shortest = missed.shortest()
    var note = "{delivered}, but {missed.total().with_commas()} were missed."
    note.add(" {shortest.title} fell shortest, by {missed.pieces(shortest).with_commas()}.")
    if bakery.floor.missing_stage() is some(stage) { note.add(" {say_none_is_open(stage)}") }
    toasts.show(note, kind: :warning, duration: 20s)
  }
}

pub fn show_restart(reason: Restart) {
  words = match reason {
    :started_over => "You started over in another tab, so it's the first night again."
    :floor_changed => "The floor was changed in another tab, so the night has begun again."
    :night_recovered => return
  }

  toasts.show(words, duration: 4s)
}
