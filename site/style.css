@import "stet/look";

/* Racing red is the brand. Buttons are ink, so that a red figure stands out. */
@palette { color: #d40000; gray: neutral; buttons: ink }

.sign-in { width: 100%; max-width: 24rem; margin-inline: auto }
.password-form { max-width: 24rem }
.sign-in-again { width: 26rem; border: 0; background: none; box-shadow: none }
.sign-in-again[open] { display: grid; gap: 1rem }
.sign-in-again > .row { order: -1 }
.sign-in-again > p { margin: 0; color: var(--muted-foreground); text-align: center }
.sign-in-again::backdrop { background: var(--background) }

/* A modal dialog doesn't inherit its visibility, and Stet's notices move into the one on top. */
.signed-out, .signed-out dialog { visibility: hidden }
:is(.sign-in-again, .signed-out) #notices, .signed-out ~ #notices { display: none }

/* The same three colors mean the same things in every bar. */
:root {
  --recorded: #1f9fc4;
  --extra: #f0a500;
  --over: #f0413d;
}

.shell > header { border-bottom: 3px solid #d40000 }
.brand svg { color: #ff3b30 }
.me { --gap: .5rem; color: inherit; text-decoration: none }
td dialog { text-align: start; white-space: normal }
dialog p { overflow-wrap: anywhere }
#confirm-detail { display: grid; gap: .75rem }
#confirm-detail:empty { display: none }
#confirm-detail > p { margin: 0 }
#confirm-detail > p:not(.alert) { color: var(--muted-foreground) }
.eyebrow { color: var(--muted-foreground); font-size: .75rem; font-weight: 600; letter-spacing: .06em; text-transform: uppercase }

/* Bars */
.gauge { position: relative; display: flex; height: .625rem; border-radius: 3px; background: var(--accent); print-color-adjust: exact }
.gauge > div { transition: width .25s, left .25s }
.gauge > :first-child { border-radius: 3px 0 0 3px }
.recorded { background: var(--recorded) }
.extra { --stripe: var(--extra); background: repeating-linear-gradient(120deg, var(--stripe) 0 5px, color-mix(in srgb, var(--stripe) 50%, transparent) 5px 9px) }
.extra.over { --stripe: var(--over) }
.gauge .limit { position: absolute; inset-block: -.3rem; width: 2px; background: var(--foreground) }

/* The list of runs */
.run-cards { display: grid; grid-template-columns: repeat(auto-fill, minmax(min(18rem, 100%), 1fr)); gap: 1rem; padding: 0; list-style: none }
.run-cards > li { margin: 0 }
.run-card { display: grid; gap: .625rem; height: 100%; color: inherit; text-decoration: none; overflow-wrap: anywhere }
.run-card:hover { border-color: var(--input) }
.run-card > * { margin: 0 }
.room { color: var(--muted-foreground) }
.room strong { color: var(--foreground); font-size: 1.5rem; font-variant-numeric: tabular-nums }

/* The logger, drawn like a dashboard */
.logger-panel { display: grid; gap: .875rem; padding: 1.25rem 1.5rem; border-radius: .75rem; border: 1px solid var(--border); background: var(--sidebar) }
.logger-panel .gauge { height: 1.5rem }
.readouts { display: flex; flex-wrap: wrap; gap: .5rem 3rem; margin: 0 }
.readouts > :last-child { margin-inline-start: auto; text-align: end }
.readouts dd { margin: 0 }
.readouts strong { font-size: 2rem; line-height: 1.2; font-variant-numeric: tabular-nums }

@media (max-width: 40rem) {
  .logger-panel { padding: 1rem }
  .readouts { column-gap: 1.5rem }
  .readouts strong { display: block; font-size: 1.375rem }
}

/* The standing channels that are missing */
.standing-warning { display: flex; flex-wrap: wrap; align-items: center; gap: .75rem 1.5rem }
.standing-warning > [role=status] { flex: 1 1 16rem; min-width: 0; overflow-wrap: anywhere }
.standing-warning p { margin: 0 }

/* Requests */
.legend { display: flex; flex-wrap: wrap; gap: .25rem 1.25rem; color: var(--muted-foreground); font-size: .8125rem }
.legend i { display: inline-block; width: 1.25rem; height: .5rem; margin-inline-end: .375rem; border-radius: 2px }
.request-board { display: grid; grid-template-columns: repeat(2, minmax(0, 1fr)); grid-template-rows: auto 1fr; gap: 1.5rem; align-items: start }
#approved { grid-row: span 2 }
.request-group > .empty { border: 1px dashed var(--border); border-radius: .5rem }
.request-group > h2 { margin: 0 0 .75rem }
.request-group > ul { display: grid; gap: .75rem; margin: 0; padding: 0; list-style: none }
.request { display: grid; gap: .75rem; margin: 0; padding: 1rem; container-type: inline-size; overflow-wrap: anywhere }
.request :is(h3, p, li) { margin: 0 }
.request h3 { font-size: 1rem }
.request > header { margin: 0; display: flex; justify-content: space-between; align-items: start; gap: 1rem }
.request.is-approved { border-inline-start: 3px solid var(--recorded) }
.request.is-waiting { border-inline-start: 3px solid var(--extra) }
#left-out .request { background: var(--muted) }
.request .byline { display: flex; align-items: center; gap: .375rem; margin-top: .25rem; color: var(--muted-foreground); font-size: .8125rem }
.request .priority { margin-block: .25rem .125rem }
.verdict { overflow-wrap: anywhere }
.purpose { color: var(--muted-foreground); white-space: pre-line }
.price { display: grid; flex: none; text-align: end }
.price strong { font-size: 1.5rem; line-height: 1.15; font-variant-numeric: tabular-nums }
.needs { display: grid; gap: .375rem; margin: 0; padding: 0; list-style: none }
.needs > li { display: grid; grid-template-columns: 1fr auto 4.5rem 9.5rem; align-items: center; gap: .125rem .75rem }
.needs .gauge { height: .5rem }
.needs .warning { display: inline-block; white-space: pre }
.rate { font-variant-numeric: tabular-nums; font-weight: 500; text-align: end }
.effect { color: var(--muted-foreground); text-align: end }

@container (max-width: 28rem) {
  .needs > li { grid-template-columns: 1fr 9.5rem }
  .request > footer > label { flex-basis: 100% }
}

@media (max-width: 56rem) {
  .request-board { grid-template: none / minmax(0, 1fr) }
  #approved { grid-row: auto }
}

/* Deciding */
.suggest { display: flex; align-items: center; gap: .75rem }
.suggest button { flex: none }
.suggest p { margin: 0; font-size: .8125rem }
.request > footer { --gap: .25rem; margin: 0; justify-content: end }
.request > footer:empty { display: none }
.request > footer > label { margin-inline-end: auto; color: var(--muted-foreground); font-size: .8125rem; font-weight: 400 }
.request:has(> footer > label :checked) { outline: 2px solid var(--extra); outline-offset: -1px }
.request.is-approved:has(> footer > label :checked) { outline: 2px dashed var(--over) }
.batch-bar { position: sticky; bottom: 1rem; z-index: 2; display: flex; flex-wrap: wrap; align-items: center; gap: .75rem 1.5rem; padding: .875rem 1.25rem; border: 1px solid var(--input); border-radius: .75rem; background: var(--sidebar); box-shadow: 0 .5rem 2rem #0005 }
.batch-bar > [role=status] { display: grid; max-width: 34rem }
.batch-bar p { margin: 0; font-size: .8125rem; overflow-wrap: anywhere }
.batch-bar .coming-off { max-height: 3.5lh; margin-block: .25rem; padding-inline-start: .5rem; border-inline-start: 2px solid var(--over); overflow-y: auto }
.batch-bar > .gauge { flex: 1 1 10rem; height: 1rem }

/* On a phone, the navigation is along the bottom. */
@media (max-width: 48rem) {
  .batch-bar { bottom: 4.5rem }
}

/* Writing a request */
.ask { display: grid; grid-template-columns: minmax(0, 1fr) 22rem; gap: 1.5rem 2.5rem; align-items: start; max-width: none }
.sensor-picker { display: grid; gap: .5rem }
.sensor-picker h2 { margin: .5rem 0 0 }
.sensor-picker input { width: 100% }
.sensor-option { display: flex; flex: 1; justify-content: space-between; gap: 2rem }
.need-fields { margin: 0; padding: 0; list-style: none }
.need-fields > li { display: grid; grid-template-columns: 1fr 7.5rem 10rem auto; align-items: center; gap: .5rem 1rem; margin: 0; padding-block: .625rem; border-bottom: 1px solid var(--border) }
.need-fields > li:last-child { border-bottom: 0 }
.need-fields small { display: block }
.need-fields input { min-width: 0; text-align: end }
.need-cost { display: grid; gap: .25rem }
.effect.danger { color: var(--destructive) }
.quote { position: sticky; top: 5rem }
.quote :is(dl, dd, p) { margin: 0 }
.quote dl { display: grid; grid-template-columns: none; gap: .375rem }
.quote dl > div { display: flex; justify-content: space-between; align-items: baseline; gap: 1rem; font-variant-numeric: tabular-nums }
.quote .closed { display: block }
.quote .total { padding-top: .375rem; border-top: 1px solid var(--border) }
.quote .total dd { font-size: 2rem; font-weight: 600 }

@media (max-width: 56rem) {
  .ask { grid-template-columns: minmax(0, 1fr) }
  .quote { position: static }
  .need-fields > li { grid-template-columns: 7.5rem 1fr auto }
  .need-fields > li > :first-child { grid-column: 1 / -1 }
}

/* The desk's tabs */
.desk-panel { display: grid; grid-template-columns: minmax(0, 1fr); gap: 1rem; padding-top: 1rem }
.requests-tab:not([hidden]) { display: contents }
.channel-share { display: flex; align-items: center; gap: .625rem; font-variant-numeric: tabular-nums }
.channel-share .gauge { width: 6rem; height: .5rem }

/* The screen before signing in */
.welcome { display: grid; grid-template-columns: repeat(auto-fit, minmax(min(20rem, 100%), 26rem)); place-content: center; align-items: center; gap: 2rem 4rem; min-height: 100dvh; padding: 1.5rem; border-top: 4px solid #d40000; background: var(--sidebar) }
.welcome .pitch h1 { font-size: 2.75rem; line-height: 1.05 }
.welcome .gauge { height: 1.25rem }
