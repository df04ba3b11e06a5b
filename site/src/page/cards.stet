// The card that describes whatever has been chosen: a batch's ticket, a station's bookings, or how
// busy a cell of belt is.
import icons { Icon }
import ../drawing/overlay { Subject }
import ../floor/grid
import ../floor/station { Station }
import ../rules/batch { Batch, Step }
import ../rules/clock { hour, minute, time_of_day }
import ../rules/recipes { Recipe, Stage, longest_ride, stay_limits, trays_per_batch }
import ./choice
import ./game

pub view Card() {
  subject = choice.chosen else return

  <aside class="card subject" class.east={is_in_the_west(subject)} class.belt={subject is :belt(_)}>
    <button class="ghost icon small close" aria-label="Close" on.click={choice.choose(none)}>
      <Icon name={icons.x}/>
    </button>
    match subject {
      :batch(id) => if game.bakery.schedule.batches.get(id) is some(batch) {
        <Ticket batch={batch}/>
      }
      :station(id) => if game.bakery.floor.stations.get(id) is some(it) {
        <Bookings id={id} station={it}/>
      }
      :belt(cell) => {
        <h2>"Belt at ({grid.column_of(cell)}, {grid.row_of(cell)})"</h2>
        <Busy percent={game.bakery.belt_percent(cell)}/>
      }
    }
  </aside>
}

// The column just past the first floor's ovens, where the bread comes out of the last of them.
const east_of_the_ovens = 70

// The card keeps to the other side of the floor from what it describes. The west is as far as the
// ovens, so a batch is there until it has baked.
fn is_in_the_west(subject: Subject) -> Bool {
  match subject {
    :batch(id) => game.bakery.now() < (game.bakery.schedule.batches.get(id)?.step(:bake).to else 0)
    :station(id) => (game.bakery.floor.stations.get(id)?.left else 0) < east_of_the_ovens
    :belt(cell) => grid.column_of(cell) < east_of_the_ovens
  }
}

view Busy(percent: Int) {
  <p class="busy">"{percent}% busy in the last hour"</p>
}

// A part of a minute counts as a whole one, which never takes a time past a limit that it's within.
fn minutes(ticks: Int) -> Int { ticks.ceil_div(minute) }

view Ticket(batch: Batch) {
  live now = game.bakery.now()

  <h2>
    {batch.recipe.title} if batch.is_rush { " " <span class="badge rushed">"Rush"</span> }
  </h2>
  <p class="muted">
    "{batch.recipe.pieces()} pieces on {trays_per_batch} trays, at "
    <b class="heat-{batch.recipe.heat.name}">"{batch.recipe.heat.celsius}°C"</b>
  </p>
  <ol class="ticket">
    for stage in Stage.all {
      step = batch.step(stage)
      if stage != :mix {
        <li class="ride" class.current={step.departure() <= @now < step.from}>
          "Belt, {minutes(step.route.size)} min "
          <small>"of {minutes(longest_ride(batch.recipe.family, stage))} at most"</small>
        </li>
      }

      <li class="stay" class.current={step.from <= @now < step.to} class.done={step.to <= @now}>
        <time>{time_of_day(step.from)}</time>" "
        <button class="link" on.click={choice.choose(:station(step.station))}>{stage.verb}</button>
        " {minutes(step.to - step.from)} min "
        <small>{allowance(batch.recipe, stage)}</small>
      </li>
    }
  </ol>
}

fn allowance(recipe: Recipe, stage: Stage) -> Text {
  limits = stay_limits(recipe, stage)
  if limits.least == limits.most {
    ""
  } else {
    "of {minutes(limits.least)} to {minutes(limits.most)}"
  }
}

// The chart begins a little in the past, and runs this far in all.
const shown_past = 10 * minute
const shown_span = 2 * hour + 30 * minute

data Booking { key id: Int, recipe: Recipe, step: Step, is_firm: Bool }

fn bookings_at(id: Int, stage: Stage) -> List<Booking> {
  schedule = game.bakery.schedule
  var bookings = List<Booking>()
  for batch_id, batch in schedule.batches {
    step = batch.step(stage)
    if step.station == id and step.to > schedule.now {
      bookings.push(Booking {
        id: batch_id,
        recipe: batch.recipe,
        step,
        is_firm: schedule.is_firm(batch),
      })
    }
  }

  bookings
}

fn percent(ticks: Int) -> F64 { F64(ticks) * 100.0 / F64(shown_span) }

// A dock's card goes by the van that its batches are loaded into.
fn title_of(stage: Stage) -> Str {
  if stage == :ship { "van" } else { stage.station }
}

view Bookings(id: Int, station: Station) {
  live bookings = bookings_at(id, station.stage)
  live start = game.bakery.now() - shown_past

  <h2 class="machine">
    {title_of(station.stage)}
    if station.stage == :bake { " at {game.bakery.celsius(id)}°C" }
  </h2>
  <p class="muted">"{@bookings.size.with_noun("batch", "batches")} booked"</p>
  <Busy percent={game.bakery.stations_percent([id])}/>
  <div class="chart" style.height="{F64(station.shape().slots) * 1.1}rem">
    for booking in @bookings {
      <button
        class="plain heat-{booking.recipe.heat.name}"
        class.unmixed={not booking.is_firm}
        aria-label="{booking.recipe.title} at {time_of_day(booking.step.from)}"
        style.left="{percent(booking.step.from - @start)}%"
        style.width="{percent(booking.step.to - booking.step.from)}%"
        style.top="{F64(booking.step.slot) * 1.1}rem"
        on.click={choice.choose(:batch(booking.id))}
      >
        {booking.recipe.title}
      </button>
    }

    <span class="now" style.left="{percent(shown_past)}%"></span>
  </div>
  <p class="axis"><span>"now"</span><span>{time_of_day(@start + shown_span)}</span></p>
  <small>
    "Colors are oven heats. A hollow booking isn't mixed yet, so it can still be moved."
  </small>
}
