@import "stet/look";

/* The build works out the page's colors from this one. `stet doc PAGE-PARTS.look` has the other settings, and the classes. */
@palette { color: #17703f }

.account-link { display: flex; align-items: center; gap: 0.5rem; color: inherit; text-decoration: none }

.fields-in-a-row { display: flex; flex-flow: row wrap; align-items: start; gap: 0.75rem; max-width: none }
.fields-in-a-row > div { flex: 1 1 10rem }
.fields-in-a-row > p { flex-basis: 100% }
.fields-in-a-row > button { margin-top: 1.65rem }

.sign-in { width: 100%; max-width: 24rem; margin-inline: auto }
.signed-out { visibility: hidden }
.sign-in-again { width: 26rem; border: 0; background: none; box-shadow: none }
.sign-in-again[open] { display: grid; gap: 1rem }
.sign-in-again > .row { order: -1 }
.sign-in-again::backdrop { background: var(--background) }
fieldset[name=code] { display: contents }
