@import "stet/look";

/* Racing red is the brand. Buttons are ink, so that on a run red only ever means "no room". */
@palette { color: #d40000; gray: neutral; buttons: ink }

.sign-in { width: 100%; max-width: 24rem; margin-inline: auto }
.password-form { max-width: 24rem }
.signed-out { visibility: hidden }
.sign-in-again { width: 26rem; border: 0; background: none; box-shadow: none }
.sign-in-again[open] { display: grid; gap: 1rem }
.sign-in-again > .row { order: -1 }
.sign-in-again::backdrop { background: var(--background) }
fieldset[name=code] { display: contents }

/* The same three colors mean the same things in every bar. */
:root {
  --recorded: #1f9fc4;
  --extra: #f0a500;
  --over: #f0413d;
}

.shell > header { border-bottom: 3px solid #d40000 }
.brand svg { color: #ff3b30 }
.me { --gap: .5rem; color: inherit; text-decoration: none }
.eyebrow { color: var(--muted-foreground); font-size: .75rem; font-weight: 600; letter-spacing: .06em; text-transform: uppercase }

/* Bars */
.gauge { position: relative; display: flex; height: .625rem; border-radius: 3px; background: var(--accent); print-color-adjust: exact }
.gauge > div { transition: width .25s, left .25s }
.gauge > :first-child { border-radius: 3px 0 0 3px }
.recorded { background: var(--recorded) }
.extra { --stripe: var(--extra); background: repeating-linear-gradient(120deg, var(--stripe) 0 5px, color-mix(in srgb, var(--stripe) 50%, transparent) 5px 9px) }
.extra.over { --stripe: var(--over) }
.gauge .limit { position: absolute; inset-block: -.3rem; width: 2px; background: var(--foreground) }

/* The list of runs */
.run-cards { display: grid; grid-template-columns: repeat(auto-fill, minmax(min(18rem, 100%), 1fr)); gap: 1rem; padding: 0; list-style: none }
.run-cards > li { margin: 0 }
.run-card { display: grid; gap: .625rem; height: 100%; color: inherit; text-decoration: none; overflow-wrap: anywhere }
.run-card:hover { border-color: var(--input) }
.run-card > * { margin: 0 }
.room { color: var(--muted-foreground) }
.room strong { color: var(--foreground); font-size: 1.5rem; font-variant-numeric: tabular-nums }

/* The logger, drawn like a dashboard */
.logger-panel { display: grid; gap: .875rem; padding: 1.25rem 1.5rem; border-radius: .75rem; border: 1px solid var(--border); background: var(--sidebar) }
.logger-panel .gauge { height: 1.5rem }
.readouts { display: flex; flex-wrap: wrap; gap: .5rem 3rem; margin: 0 }
.readouts > :last-child { margin-inline-start: auto; text-align: end }
.readouts dd { margin: 0 }
.readouts strong { font-size: 2rem; line-height: 1.2; font-variant-numeric: tabular-nums }

@media (max-width: 40rem) {
  .logger-panel { padding: 1rem }
  .readouts { column-gap: 1.5rem }
  .readouts strong { display: block; font-size: 1.375rem }
}
