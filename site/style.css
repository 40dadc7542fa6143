@import "stet/look";

/* The build works out the page's colors from this one. `stet doc PAGE-PARTS.look` has the other settings, and the classes. */
@palette { color: #1d4f91; gray: cool }

.short-form { max-width: 28rem }

.sign-in { width: 100%; max-width: 24rem; margin-inline: auto }
.signed-out { visibility: hidden }
.sign-in-again { width: 26rem; border: 0; background: none; box-shadow: none }
.sign-in-again[open] { display: grid; gap: 1rem }
.sign-in-again > .row { order: -1 }
.sign-in-again::backdrop { background: var(--background) }
fieldset[name=code] { display: contents }

/* A title, with its details in small type below. */
.two-lines { display: grid; justify-items: start; overflow-wrap: anywhere }
.two-lines > a { color: inherit; font-weight: 600; text-decoration: none }
.two-lines > a:hover { text-decoration: underline }
.two-lines > small { color: var(--muted-foreground); font-weight: 400 }

/* Looking a pump up. The field is dressed as the plate that the number is read from. */
.lookup { display: grid; grid-template-columns: minmax(0, 22rem) 1fr; gap: 1rem 2.5rem; align-items: center }
.lookup .stack { --gap: .6rem }
.lookup h2 { font-size: 1rem }
.nameplate { display: flex; flex-direction: row; align-items: start; gap: .5rem; padding: .9rem 1rem; border: 1px solid var(--border); border-radius: var(--radius); background: var(--muted) }
.nameplate > div { flex: 1; min-width: 0 }
.nameplate label { gap: .35rem; line-height: 1.25rem }
.nameplate input { height: 2.75rem; font: 600 1.25rem ui-monospace, monospace; letter-spacing: .08em; background: var(--background) }
.nameplate button { height: 2.75rem; margin-top: 1.6rem }
.tally { display: grid; grid-template-columns: repeat(3, 1fr); gap: .5rem }
.tally dt { display: flex; align-items: center; gap: .35rem; font-weight: 500 }
.tally dd { margin: 0; font-size: 1.9rem; font-weight: 650; line-height: 1.2 }
.tally small { font-size: .85rem; font-weight: 400; color: var(--muted-foreground) }

/* The board. */
.zoom input { width: 6.5rem }

@media (min-width: 641px) {
  .board .band-cell { width: 60%; padding-inline: 1.5rem; overflow: visible }
  .board th:first-child { width: 30% }
}

@media (max-width: 800px) {
  .lookup { grid-template-columns: minmax(0, 1fr) }
}
