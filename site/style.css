@import "stet/look";

/* The build works out the page's colors from this one. `stet doc PAGE-PARTS.look` has the other settings, and the classes. */
@palette { color: #17703f }
:root { --gold: light-dark(#fdf0c8, #4a3b0c) }

/* A screen's heading stands on a field, with mown stripes and yard lines. */
.turf {
  flex-wrap: nowrap;
  align-items: center;
  padding: clamp(0.9rem, 2.5vw, 1.4rem) clamp(1rem, 3vw, 1.75rem);
  border-radius: calc(var(--radius) * 2);
  background:
    repeating-linear-gradient(90deg, transparent 0 calc(1rem - 1px), #ffffff40 0 1rem) top / 100% 0.4rem no-repeat,
    repeating-linear-gradient(90deg, transparent 0 calc(1rem - 1px), #ffffff40 0 1rem) bottom / 100% 0.4rem no-repeat,
    repeating-linear-gradient(90deg, transparent 0 calc(5rem - 1px), #ffffff1c 0 5rem),
    repeating-linear-gradient(90deg, #11532f 0 5rem, #145e36 0 10rem);
  color: white;
  print-color-adjust: exact;
}

.turf :is(h1, p) { color: inherit }
.turf h1 { font-weight: 800 }
.turf nav { flex: none; flex-wrap: nowrap }
.turf .button { background: #0b3a20; color: white }

.turf + [role=tablist] { margin-top: 0 }
.week-panel { --gap: 1.5rem }
.week-panel > * { --gap: initial }

/* A pick's number, wherever it's shown large. */
.confidence {
  display: inline-grid;
  flex: none;
  place-content: center;
  width: 2.6rem;
  min-width: 0;
  height: 2.4rem;
  padding: 0;
  border: 0;
  border-radius: var(--radius);
  background: var(--primary);
  color: var(--primary-foreground);
  font-size: 1.15rem;
  font-weight: 800;
}

/* A team's name on a button wraps, since its last word may be all that tells it from another. */
.team-name { min-width: 0; line-height: 1.2; overflow-wrap: anywhere; white-space: normal }

.pool-table :is(td, th) { padding-inline: 0.5rem }
.pool-table .points { font-size: 1.1rem }
.pool-table tr:has(.is-viewer) { --row-background: color-mix(in srgb, var(--primary) 7%, var(--card)) }

/* A badge goes under its name, so that a phone has room for the points and guesses without scrolling. */
@media (width < 40rem) {
  .pool-table .player { display: grid; grid-template-columns: max-content max-content; row-gap: 0.1rem }
  .pool-table .outlook { grid-column: 2; justify-self: start }
}

.is-right { --verdict: light-dark(#13692f, #6ddb8f) }
.is-wrong { --verdict: light-dark(#b0271d, #ff9a90) }
.is-undecided { --verdict: light-dark(#3f5566, #b4c7d6) }

.tiles { display: grid; grid-template-columns: repeat(auto-fill, minmax(min(16rem, 100%), 1fr)); gap: 0.75rem; padding: 0; list-style: none }
.tiles > li { margin: 0 }

.account-link { display: flex; align-items: center; gap: 0.5rem; color: inherit; text-decoration: none }

.fields-in-a-row { display: flex; flex-flow: row wrap; align-items: start; gap: 0.75rem; max-width: none }
.fields-in-a-row > div { flex: 1 1 10rem }
.fields-in-a-row > p { flex-basis: 100% }
.fields-in-a-row > button { margin-top: 1.6rem }

.sign-in { width: 100%; margin-inline: auto }
.signed-out { visibility: hidden }
.sign-in-again { width: 26rem; border: 0; background: none; box-shadow: none }
.sign-in-again[open] { display: grid; gap: 1rem }
.sign-in-again > .row { order: -1 }
.sign-in-again::backdrop { background: var(--background) }
fieldset[name=code] { display: contents }
