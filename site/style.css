@import "stet/look";

/* Racing red is the brand. Buttons are ink, so that on a run red only ever means "no room". */
@palette { color: #d40000; gray: neutral; buttons: ink }

.sign-in { width: 100%; max-width: 24rem; margin-inline: auto }
.password-form { max-width: 24rem }
.signed-out { visibility: hidden }
.sign-in-again { width: 26rem; border: 0; background: none; box-shadow: none }
.sign-in-again[open] { display: grid; gap: 1rem }
.sign-in-again > .row { order: -1 }
.sign-in-again::backdrop { background: var(--background) }
fieldset[name=code] { display: contents }
