@import "stet/look";

/* The build works out the page's colors from this one. `stet doc PAGE-PARTS.look` has the other settings, and the classes. */
@palette { color: #1d4f91; gray: cool }

.short-form { max-width: 28rem }
p.alert { max-width: none }
.shell nav .badge { background: var(--primary); color: var(--primary-foreground); border-radius: 1rem }

/* Signing in. */
.welcome { display: grid; grid-template-columns: repeat(auto-fit, minmax(min(100%, 20rem), 1fr)); align-content: center; align-items: center; gap: 2rem 4rem; max-width: 58rem; min-height: 100dvh; margin: auto; padding: 1.5rem }
.welcome h1 { font-size: 2.2rem; line-height: 1.1 }
.welcome h1 + p { font-size: 1.1rem; color: var(--muted-foreground) }
.welcome > div > svg { width: 3rem; height: 3rem; color: var(--primary-text) }

.sign-in { width: 100%; max-width: 24rem; margin-inline: auto }
.signed-out { visibility: hidden }
.sign-in-again { width: 26rem; border: 0; background: none; box-shadow: none }
.sign-in-again[open] { display: grid; gap: 1rem }
.sign-in-again > .row { order: -1 }
.sign-in-again::backdrop { background: var(--background) }
fieldset[name=code] { display: contents }

/* A title, with its details in small type below. */
.two-lines { display: grid; justify-items: start; overflow-wrap: anywhere }
.two-lines > a { color: inherit; font-weight: 600; text-decoration: none }
.two-lines > a:hover { text-decoration: underline }
.two-lines > small { color: var(--muted-foreground); font-weight: 400 }

/* Looking a pump up. The field is dressed as the plate that the number is read from. */
.lookup { display: grid; grid-template-columns: minmax(0, 22rem) 1fr; gap: 1rem 2.5rem; align-items: center }
.lookup .stack { --gap: .6rem }
.lookup h2 { font-size: 1rem }
.nameplate { display: flex; flex-direction: row; align-items: start; gap: .5rem; padding: .9rem 1rem; border: 1px solid var(--border); border-radius: var(--radius); background: var(--muted) }
.nameplate > div { flex: 1; min-width: 0 }
.nameplate label { gap: .35rem; line-height: 1.25rem }
.nameplate input { height: 2.75rem; font: 600 1.25rem ui-monospace, monospace; letter-spacing: .08em; background: var(--background) }
.nameplate button { height: 2.75rem; margin-top: 1.6rem }
.tally { display: grid; grid-template-columns: repeat(3, 1fr); gap: .5rem }
.tally dt { display: flex; align-items: center; gap: .35rem; font-weight: 500 }
.tally dd { margin: 0; font-size: 1.9rem; font-weight: 650; line-height: 1.2 }
.tally small { display: inline; font-size: .85rem; font-weight: 400; color: var(--muted-foreground) }

/* The board. */
.zoom input { width: calc(12ch + 2rem); font-variant-numeric: tabular-nums }
.board td.band-cell::before { display: none }

@media (min-width: 768px) {
  .board .band-cell { width: 60%; padding-inline: 1.5rem; overflow: visible }
  .board td.band-cell { padding-block: .2rem }
  .board th:first-child { width: 30% }
}

@media (max-width: 767px) {
  .lookup { grid-template-columns: minmax(0, 1fr) }
}

/* One section. */
.one-band h2 { margin-bottom: .9rem; font-size: 1rem }
.one-band { padding-inline: 2rem }
.side-by-side { display: grid; grid-template-columns: repeat(auto-fit, minmax(min(100%, 24rem), 1fr)); gap: 2rem; align-items: start; margin-top: 1.75rem }
.wording > header > hgroup { flex: 1 }
.wording > .side-by-side { margin-top: 1rem }

.checks { display: grid; margin: 0; padding: 0; list-style: none }
.checks > li { display: grid; gap: .5rem; margin: 0; padding-block: .8rem; border-top: 1px solid var(--border) }
.checks > .built-in { margin-bottom: .8rem; padding: .7rem 1rem 0; border: 1px solid var(--border); border-radius: var(--radius) }
.checks > .built-in + li { border-top: 0 }
.built-in > h3 { margin: 0; font-size: .9rem; color: var(--muted-foreground) }
.check-heading { display: flex; align-items: start; justify-content: space-between; gap: 1rem }
.check-heading > .badge { flex: none }
.check-range { display: grid; gap: .25rem }
.check-range > small { font-weight: 600 }
.verdict { padding-inline-start: .7rem; border-inline-start: 3px solid var(--border); overflow-wrap: anywhere }
.verdict p { margin: 0; white-space: pre-line }
.verdict.objection { border-color: var(--destructive) }

.manual-page { display: grid; gap: .7rem; padding: 1.5rem 1.75rem; overflow-wrap: anywhere }
.manual-page > :is(h3, p) { margin: 0; font-family: Charter, Georgia, serif; white-space: pre-wrap }
.manual-page > h3 { font-size: 1.25rem }
.manual-page > p { font-size: 1rem; line-height: 1.55 }
.manual-page > footer { justify-content: start; margin-top: .5rem; padding-top: .9rem; border-top: 1px solid var(--border) }

.history { padding: 0; list-style: none }
.history > li { position: relative; display: grid; gap: .5rem; margin: 0 .4rem; padding-inline-start: 1.25rem; padding-bottom: 1.5rem; border-inline-start: 2px solid var(--border) }
.history > li::before { content: ""; position: absolute; top: .3rem; inset-inline-start: -6px; width: 10px; height: 10px; border-radius: 50%; background: var(--primary) }
.history > .event::before { background: var(--muted-foreground) }
.past-verdict { margin: 0; display: flex; flex-wrap: wrap; gap: 0 2rem; max-width: none; overflow-wrap: anywhere }
.past-verdict > span { flex: 1 1 16rem }

/* The section editor. */
.editor { max-width: 46rem }
.editor textarea { min-height: 12rem }
.number-and-title { display: grid; grid-template-columns: 7rem minmax(0, 1fr); gap: 1rem }
.new-wording { --gap: .4rem }
.new-wording input { max-width: 12rem }

/* A writer's own save moves the range too, just before the editor closes. */
form[aria-busy] .moved { display: none }
.part-picker { display: grid; gap: .35rem }
#part { width: 100% }
.with-aside { display: flex; flex-wrap: wrap-reverse; align-items: flex-end; gap: 2rem }
.with-aside > form { flex: 2 1 30rem; min-width: 0 }
.with-aside > aside { flex: 1 1 18rem }

/* Checking in. The text stays in view beside a long list of changes. */
.checks textarea { min-height: 2.4rem }
.stranded { overflow-wrap: anywhere }
.stranded p { margin: 0; white-space: pre-line }
.finding-still_right[aria-pressed=true] { background: #17694a; color: white }
.finding-needs_rewrite[aria-pressed=true] { background: #b3261e; color: white }

@media (min-width: 900px) {
  .reading { position: sticky; top: 4.5rem }
}

.change-summary { max-width: none; font-size: 1.1rem; white-space: pre-line; overflow-wrap: anywhere }

/* A pump's report, and the list of things to do. */
.report-entry { display: grid; grid-template-columns: minmax(0, 1fr) minmax(0, 2fr); gap: .5rem 2rem; padding: .8rem 1rem; border: 1px solid var(--border); border-radius: var(--radius); background: var(--card); break-inside: avoid }
.report-entry > .two-lines { align-content: start }
.report-entry .button { margin-top: .6rem }
.report-entry li:first-child { padding-top: 0; border-top: 0 }
.report-entry li:last-child { padding-bottom: 0 }

@media (max-width: 767px) {
  .report-entry { grid-template-columns: minmax(0, 1fr) }
}

/* A pump's own manual. A long text runs on over the sheets, but never starts apart from its status. */
.pump-page > * { max-width: 46rem }
.pump-page .checks > li { padding-block: .3rem; border-top: 0 }
.pump-page > header { display: grid; gap: .5rem; break-inside: avoid; break-after: avoid }
.pump-page > header :is(h2, p) { margin: 0 }
.pump-page > .manual-page { margin-top: .75rem; padding: 0 }

@media print {
  .nameplate, .screen-only { display: none }
}
