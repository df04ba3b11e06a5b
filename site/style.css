@import "stet/look";
@palette { color: #e9a13b; gray: warm }

:root { --font-heading: "Iowan Old Style", Palatino, Georgia, serif; }

html, body { margin: 0; height: 100%; overflow: hidden; }

.bakery { position: fixed; inset: 0; display: flex; flex-direction: column; color: var(--foreground); background: #211613; }

.middle { position: relative; display: flex; flex: 1; min-height: 0; }
.stage { position: relative; flex: 1; min-width: 0; overflow: hidden; background: #171a28; --legend-bottom: 1.75rem; }
.stage canvas { position: absolute; inset: 0; width: 100%; height: 100%; touch-action: none; }
.no-gpu { position: absolute; inset: 40% 1rem auto; text-align: center; }

.sign {
  position: absolute; translate: -50% -50%; padding: 0.1em 0.8em; border-radius: 0.3em;
  font: italic 600 0.85rem/1.3 var(--font-heading); white-space: nowrap; pointer-events: none;
  color: #fbf0d6; background: #3a2018; box-shadow: 0 0 0 1px #c8964a;
}

/* The bars above and below the floor. */
.bar { display: flex; align-items: center; gap: 0.5rem 1.5rem; padding: 0.55rem 1rem; }
.bar h1 { margin: 0; font-size: 1.35rem; font-style: italic; line-height: 1.2; white-space: nowrap; color: #f6d9a0; }
.bar hgroup p { margin: 0; font-size: 0.75rem; white-space: nowrap; }
.clock { margin: 0; font-size: 1.8rem; font-weight: 600; font-variant-numeric: tabular-nums; }
.controls { display: flex; align-items: center; gap: 0.5rem; }
/* Its size doesn't depend on what it says, so nothing moves when that changes. */
.forecast { flex: none; width: 12.5rem; padding: 0 0.4rem; font-size: 0.85rem; line-height: 1.1; white-space: normal; text-wrap: balance; }
.forecast[aria-expanded="true"] { box-shadow: inset 0 -2px #f0b250; }
.forecast.short { color: #ff9aa6; }

.ledger { flex: 1; min-width: 0; font-size: 0.8rem; font-variant-numeric: tabular-nums; }
.ledger ul { display: flex; flex-wrap: wrap; gap: 0 1.1em; margin: 0.35rem 0 0; padding: 0; list-style: none; white-space: nowrap; }
.ledger li { margin: 0; color: var(--muted-foreground); }
.ledger b { color: var(--tone, var(--foreground)); }
.ledger .total { margin-left: auto; }
.shares { display: flex; height: 0.6rem; border-radius: 0.3rem; overflow: hidden; }
.shares span { background: var(--tone); }
.is-waiting { --tone: #9289a8; }
.is-booked { --tone: #74b9ad; }
.is-dough { --tone: #fbf0d6; }
.is-baked { --tone: #f0b250; }
.is-delivered { --tone: #cf7a3a; }
.is-missed { --tone: #f5566a; }

/* The card for whatever has been chosen. */
.subject {
  position: absolute; left: 0.75rem; bottom: 0.75rem; width: min(21rem, 100% - 1.5rem); max-height: calc(100% - 1.5rem);
  overflow: auto; box-sizing: border-box; padding: 0.8rem 1rem; font-size: 0.85rem;
  background: #211613; border: 1px solid #37d6ff88; box-shadow: 0 0.5rem 2rem #0008;
}
.subject.east { left: auto; right: 0.75rem; bottom: auto; top: 0.75rem; }
.subject.belt { top: 0.5rem; bottom: auto; width: auto; padding: 0.4rem 2.8rem 0 0.8rem; }
.subject.belt h2 { font-size: 1rem; }
.subject h2 { margin: 0; font-size: 1.2rem; font-style: italic; color: #f6d9a0; }
.subject h2::first-letter { text-transform: uppercase; }
.subject p { margin: 0.1rem 0 0.5rem; }
.subject small { color: var(--muted-foreground); }
.subject .close { position: absolute; top: 0.4rem; right: 0.4rem; }

.heat-gentle { --heat: #ffb02e; }
.heat-medium { --heat: #ff7a33; }
.heat-fierce { --heat: #f8506a; }
.subject b { color: var(--heat); }

.ticket { margin: 0; padding: 0; list-style: none; font-variant-numeric: tabular-nums; }
.ticket li { margin: 0; padding: 0.05rem 0.5rem; border-radius: 0.3rem; }
.ticket time { display: inline-block; width: 3.2em; }
.ticket .ride { padding-left: 3.5rem; font-size: 0.75rem; color: var(--muted-foreground); }
.ticket .done { opacity: 0.55; }
.ticket .current { background: #37d6ff30; }

.chart { position: relative; overflow: hidden; border-radius: 0.2rem; background: #0005; }
.chart button {
  position: absolute; height: 1rem; min-height: 0; min-width: 0; padding: 0 0.2rem; box-sizing: border-box; overflow: hidden;
  font-size: 0.6rem; line-height: 1; white-space: nowrap; justify-content: start;
  color: #211613; background: var(--heat); border: 1px solid var(--heat); border-radius: 0.2rem;
}
.chart .unmixed { color: var(--heat); background: none; }
.chart .now { position: absolute; inset-block: 0; width: 2px; background: white; }
.subject .axis { display: flex; justify-content: space-between; padding-left: 3%; font-size: 0.7rem; }

/* tints.stet gives the floor these same colors. */
.legend {
  position: absolute; left: 0.5rem; bottom: var(--legend-bottom); margin: 0; padding: 0.2rem 0.5rem; border-radius: 0.4rem;
  list-style: none; font-size: 0.7rem; line-height: 0.9rem; white-space: nowrap; pointer-events: none; background: #211613;
}
.legend li { display: flex; align-items: center; gap: 0.4rem; margin: 0; }
.legend li::before { content: ""; width: 1.1rem; height: 0.6rem; border-radius: 0.15rem; background: var(--tone); box-shadow: 0 0 0 1px #fff6; }
.is-quiet { --tone: #bfe0f5; }
.is-busy { --tone: #e8921c; }
.is-crowded { --tone: #96103c; }
.legend + .subject:not(.east, .belt) { bottom: calc(var(--legend-bottom) + 3.5rem); }
.legend + .subject { max-height: calc(100% - var(--legend-bottom) - 4.25rem); }

/* The report stands beside the floor, so that both can be watched. */
.report {
  position: relative; flex: none; box-sizing: border-box; width: 24rem; padding: 0.5rem 1rem 1.8rem; overflow-y: auto;
  font-size: 0.8rem; font-variant-numeric: tabular-nums; outline-offset: -2px; --row-space: 0.3rem;
  /* The bottom edge glows for as long as there's more below. */
  background:
    linear-gradient(#2b1d18 0 0) bottom / 100% 1.5rem no-repeat local,
    linear-gradient(transparent, #f0b25066) bottom / 100% 1.2rem no-repeat,
    #2b1d18;
}
.report h2 { margin: 0.2rem 0; font-size: 1.1rem; font-style: italic; color: #f6d9a0; }
.report h2 ~ h2 { margin-top: 1.1em; }
.report .close { position: absolute; top: 0.3rem; right: 0.4rem; }
.report :is(div, table, tr) { background: none; }
.report table { width: 100%; min-width: 0; font-size: inherit; }
.report th, .report td { width: 15%; height: auto; padding: var(--row-space) 0 var(--row-space) 0.3rem; font-size: inherit; white-space: normal; background: none; }
.report th { vertical-align: bottom; }
.report :is(th, td):first-child { width: auto; padding-left: 0; }
.report tbody tr:last-child, .report td:last-child { font-weight: 700; }
.report ul { margin: 0; padding: 0; list-style: none; }
.report li { display: flex; align-items: center; gap: 0.8rem; margin: 0; padding: var(--row-space) 0; }
.report li > :first-child { flex: 1; }
.report li b { min-width: 2.6em; text-align: right; }
.report .none { color: #ff9aa6; }

footer.bar { position: relative; }
.undo { flex: none; margin-right: auto; }
.rush { display: flex; align-items: center; gap: 0.35rem; }
.rush > span { display: flex; align-items: center; gap: 0.2rem; margin-right: 0.3rem; font-weight: 600; color: #ff6fc5; }
.rush button { white-space: nowrap; box-shadow: inset 0 -2px var(--heat); }
.rushed { font: 600 0.7rem var(--font-sans); vertical-align: middle; color: #211613; background: #ff6fc5; }
.toasts { --toasts-inset: auto 1rem 6.5rem auto; }
.hint {
  position: absolute; bottom: 100%; left: 50%; translate: -50%; box-sizing: border-box; width: max-content; max-width: 100%;
  margin: 0; padding: 0.25rem 0.9rem 0.1rem; border-radius: 0.6rem 0.6rem 0 0; pointer-events: none;
  font-size: 0.8rem; line-height: 1.2; text-align: center; color: #e8d6bc; background: #211613;
}
.tools button[aria-pressed="true"], .traffic[aria-pressed="true"] { color: #211613; background: #f0b250; }

.stage canvas { cursor: grab; }
.stage canvas:focus-visible { outline: 2px solid #37d6ff; outline-offset: -2px; }
.stage canvas.working { cursor: crosshair; }

/* labels.stet gives these their size in pixels, so the text's is in pixels too. */
.door {
  position: absolute; display: grid; place-content: center; border-radius: 0.4em; white-space: nowrap; pointer-events: none;
  font-size: 11.5px; font-weight: 600; color: #0c2a1b; background: #6ff0b0; box-shadow: 0 1px 4px #0008;
}

.help { width: min(38rem, 100% - 2rem); max-width: none; }
.help p { color: inherit; }
.help h2 { font-family: var(--font-heading); font-size: 1.4rem; font-style: italic; color: #f6d9a0; }
.help .shortcuts { display: block; columns: 10rem; font-size: 0.8rem; }

@media (max-width: 1740px) {
  .bar { column-gap: 0.8rem; }
  .ledger { font-size: 0.7rem; }
  .ledger ul { align-content: start; min-height: 2.6em; line-height: 1.3; margin-top: 0.2rem; }
}

@media (max-width: 1420px), (max-width: 1500px) and (pointer: coarse) {
  .undo { width: 2.75rem; padding-inline: 0; }
  .undo span { display: none; }
}

@media (max-width: 1420px) {
  .rush button { padding-inline: 0.4rem; }
}

/* Buttons are larger on a touch screen, so the bottom bar runs out of room sooner. */
@media (max-width: 1420px) and (pointer: coarse) {
  .tools span { display: none; }
  .rush button { font-size: 0.75rem; }
}

@media (max-width: 1260px) {
  .tools span { display: none; }
  header.bar { flex-wrap: wrap; row-gap: 0.3rem; }
  .clock { margin-right: auto; }
  .ledger { order: 1; flex-basis: 100%; }
}

@media (960px < width <= 1260px) {
  .ledger ul { min-height: 0; }
}

@media (max-width: 960px) {
  .bar { flex-wrap: wrap; gap: 0.3rem 0.5rem; padding: 0.4rem 0.6rem; }
  .stage { --legend-bottom: 0.4rem; }
  .bar h1 { font-size: 1rem; }
  .bar hgroup p span { display: none; }
  .clock { font-size: 1.1rem; }
  .traffic { padding-inline: 0.5rem; font-size: 0.75rem; }
  header .segmented button { min-width: 0; padding-inline: 0.3rem; }
  .forecast { flex: 1 1 6rem; width: auto; max-width: 12.5rem; font-size: 0.75rem; }
  .tools { flex: 1; }
  .tools button { flex: 1; min-width: 0; padding-inline: 0.2rem; }
  .rush { width: 100%; display: grid; grid-template-columns: auto repeat(3, 1fr); }
  .rush > span { grid-row: span 2; }
  .rush button { padding-inline: 0.2rem; font-size: 0.75rem; }
  .toasts { --toasts-inset: auto 1rem 11.5rem auto; }
}

@media (max-width: 600px) {
  .controls { flex: 1 1 85%; }
  .controls .segmented, .controls .segmented button { flex: 1; }

  /* There's no room beside the floor, so it covers all but the row with the legend and the zoom buttons. */
  .report {
    position: absolute; z-index: 1; inset: 0 0 auto; width: auto; max-height: max(100% - 3.75rem, min(100%, 10rem));
    padding: 0.3rem 0.6rem; font-size: 0.75rem; line-height: 1.25; --row-space: 0.2rem;
  }
  .report + .stage .subject { display: none; }
}

/* There's no room for the hint beside the zoom buttons, so it gets a row of the bar. That's always two
   lines high, so that the floor doesn't move when the hint changes. */
@media (max-width: 960px) and (height > 500px) {
  .hint {
    position: static; translate: none; order: -1; display: grid; align-items: center;
    width: 100%; min-height: 2.4em; padding: 0; font-size: 0.7rem;
  }
  .toasts { --toasts-inset: auto 1rem 13.5rem auto; }
}

@media (max-height: 500px) {
  .ledger ul, .hint { display: none; }
  .ledger { flex-basis: 0; }
}

@media (max-height: 500px) and (560px <= width <= 960px) {
  footer.bar { flex-wrap: nowrap; }
  .undo { width: 2.25rem; min-width: 0; }
  .rush { flex: 1; width: auto; }
}
