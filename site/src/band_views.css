/* Each status has a pattern and a lightness of its own, so that color isn't needed to tell them apart. */
.is-confirmed { --ink: light-dark(#17694a, #b5f0d4); --fill: light-dark(#5dbb92, #3a9a72) }
.is-wrong { --ink: light-dark(#7d1a14, #ffd0cb); --fill: repeating-linear-gradient(90deg, #cf4438 0 7px, #c03a2f 7px 9px) }
.is-unchecked {
  --ink: light-dark(#8a5a00, #f3c968);
  --fill: repeating-linear-gradient(135deg, light-dark(#fbe7b2, #4a3a14) 0 5px, light-dark(#f0c55e, #8d6d1f) 5px 8px);
}

.band { position: relative; display: flex; width: 100%; height: 2.75rem; padding-block: .875rem; direction: ltr; cursor: crosshair }
.run { background: var(--fill); min-width: 2px }
.run, .pin, .pump-line, .wording-start { print-color-adjust: exact }
.run:not(.run + .run) { border-top-left-radius: 4px; border-bottom-left-radius: 4px }
.run:not(:has(+ .run)) { border-top-right-radius: 4px; border-bottom-right-radius: 4px }

.pin { width: .75rem; height: .75rem; border: 2px solid var(--ink); border-radius: 50%; background: var(--ink) }
.pin.is-unchecked { background: var(--background) }
.pin.is-wrong { border-radius: 1px; rotate: 45deg }

/* Pins stand beside the band, so that a cluster can't hide its color. Objections have the lower edge to themselves. */
.band .pin { position: absolute; top: 1px; translate: -50% }
.band .pin.is-wrong { top: auto; bottom: .125rem; width: .6rem; height: .6rem }

/* An opening bracket. It passes behind the pins and behind any red, so that it can't hide a warning. */
.wording-start { box-sizing: border-box; width: .7rem; height: 1.25rem; border: 2px solid var(--primary-text); border-right: 0 }
.band .wording-start { position: absolute; top: -1px; height: calc(100% + 2px); translate: -1px }
.band { isolation: isolate }
.band :is(.run.is-wrong, .pump-line) { z-index: 1 }

.pump-line { position: absolute; inset-block: -.6rem; width: 2px; translate: -50%; background: var(--foreground); pointer-events: none }

.ruler { position: relative; container-type: inline-size; height: 1.5rem; direction: ltr; font-size: .75rem; font-weight: 400; font-variant-numeric: tabular-nums; color: var(--muted-foreground) }
.ruler > * { position: absolute; top: 0; left: calc(var(--at) * 1%); line-height: 1.1rem }
.ruler > span { width: 0 }
.ruler > span::after { content: ""; position: absolute; left: 0; top: 100%; height: .3rem; border-left: 1px solid }

/* A label is centered on its place, unless that would put it more than 1.25rem past an end of the ruler. */
.ruler :is(small, b) { display: block; width: max-content; font-size: inherit; translate: clamp(var(--at) * -1cqw - 1.25rem, -50%, (100 - var(--at)) * 1cqw + 1.25rem - 100%) }
.ruler > b { padding: .1rem .7rem; border-radius: 4px; background: var(--foreground); color: var(--background) }

.example { display: grid; grid-template-columns: 5fr 3fr 2fr; gap: 3px; font-size: .8rem; color: var(--muted-foreground) }
.example .run { height: 1.5rem; margin-bottom: .3rem }

.legend { display: flex; flex-wrap: wrap; gap: .4rem 1.25rem; padding: 0; list-style: none; font-size: .8rem; color: var(--muted-foreground) }
.legend li { display: flex; align-items: center; gap: .45rem; margin: 0 }
.legend .run { width: 1.6rem; height: .8rem }

@media (max-width: 767px) {
  .pump-line { inset-block: .5rem }
  .ruler > span:nth-child(odd) { display: none }
}
