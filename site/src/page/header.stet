// The bar along the top, with the clock, the night's ledger, the forecast and the speed.
import icons { Icon }
import ../ledger { Standing, ledger_of }
import ../rules/clock
import ./game
import ./help
import ./legend
import ./outlook
import ./pace { Speed }
import ./report

pub view Header() {
  <header class="bar">
    <hgroup>
      <h1>"Dough Won't Wait"</h1>
      <p>"Night {clock.night_of(game.bakery.now()) + 1}"<span>" · dawn is at 06:00"</span></p>
    </hgroup>
    <p class="clock">{clock.time_of_day(game.bakery.now())}</p>
    <LedgerBar/>
    <button
      id="forecast"
      class="forecast"
      class.short={(outlook.shortfall?.total() else 0) > 0}
      aria-live="polite"
      aria-expanded={report.is_open}
      on.click={report.toggle()}
    >
      {outlook.headline()}
    </button>
    <Controls/>
  </header>
}

view Controls() {
  <div class="controls">
    <button class="traffic" aria-pressed={legend.is_on} on.click={legend.toggle()}>
      "Traffic"
    </button>
    <div class="segmented" role="group" aria-label="Speed">
      for speed in Speed.all {
        <button
          aria-label={speed.label}
          aria-pressed={pace.speed == speed}
          on.click={pace.set_speed(speed)}
        >
          if speed == :paused { <Icon name={icons.pause}/> } else { "{speed.factor}×" }
        </button>
      }
    </div>
    <button class="ghost icon" aria-label="Help" on.click={help.open()}>
      <Icon name={icons.circle_question_mark}/>
    </button>
  </div>
}

view LedgerBar() {
  live ledger = ledger_of(game.bakery)

  <section class="ledger" aria-label="Tonight's pieces">
    <div class="shares" aria-hidden="true">
      for standing in Standing.all {
        <span class="is-{standing.name}" style.flex-grow="{@ledger.pieces(standing)}"></span>
      }
    </div>
    <ul>
      for standing in Standing.all {
        if standing == :missed and @ledger.pieces(standing) == 0 { continue }
        <li class="is-{standing.name}">
          <b>{@ledger.pieces(standing).with_commas()}</b>" {standing.label}"
        </li>
      }
      <li class="total"><b>{@ledger.ordered.with_commas()}</b>" pieces ordered"</li>
    </ul>
  </section>
}
