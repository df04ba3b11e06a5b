// The forecast for the bakery that the page shows. A worker finds it, so the page never waits.
import worker
import ../forecast { Shortfall, forecast_of, missed_tonight }
import ../rules/clock
import ./game

// A forecast stays true for as long as this stays the same, however the clock moves.
data Course { revision: Int, night: Int }

live course = Course { revision: game.revision, night: clock.night_of(game.bakery.now()) }

var known: (Course, Shortfall)? = none

pub live is_past_dawn = game.bakery.now() >= clock.dawn_of(game.bakery.now())

// It's none while it's being worked out. From dawn, it's what was missed.
pub live shortfall: Shortfall? = if @is_past_dawn {
  missed_tonight(game.bakery)
} else if @known is some((asked, answer)) and asked == @course {
  answer
} else {
  none
}

task work_it_out {
  run while not @is_past_dawn
  restart on @course

  // Changes often come in a run, and each would end one worker and start another.
  await sleep(100ms)
  loop {
    (asked, bakery) = (@course, game.bakery)
    if await worker.run(() => forecast_of(bakery)) is some(answer) {
      @known = (asked, answer)
      return
    }

    // The worker's script couldn't be loaded, as when the network is down.
    await sleep(2s)
  }
}

pub fn headline() -> Text {
  if @is_past_dawn { return "Night's report" }
  missed = @shortfall?.total() else return "Working it out"
  if missed == 0 {
    "On course to fill every order"
  } else {
    "On course to miss {missed.with_commas()}"
  }
}
