.clutch { display: grid; gap: 0.2rem; margin: 2.5rem 0 0; break-inside: avoid }
.clutch > svg { width: 100%; height: auto; overflow: visible }
figcaption { max-width: 40rem; margin: 0.6rem auto 0; color: var(--faint-ink); font: 0.85rem/1.5 var(--font-labels); text-align: center; text-wrap: balance }

.route { fill: none; stroke: var(--ink); stroke-width: 2.5; stroke-linejoin: round }
.column { fill: transparent }
a:is(:hover, :focus-visible) .column { fill: color-mix(in oklab, var(--ink) 8%, transparent) }
a { text-decoration: none }
text { fill: var(--faint-ink); font: 12px var(--font-labels); text-anchor: middle; dominant-baseline: central }

.band rect { fill: var(--voice); stroke: var(--paper); stroke-width: 1 }
.specks { stroke: var(--paper); stroke-width: 3.2; stroke-linecap: round }
.outline { fill: none; stroke: var(--voice); stroke-width: 3 }
.suggestion:not(.followed) { opacity: 0.7 }

.doubt-mark { color: var(--ink) }
.doubt-mark > circle { fill: var(--paper); stroke: var(--ink); stroke-width: 1.5 }
.doubt-mark.caught { color: var(--paper) }
.doubt-mark.caught > circle { fill: var(--ink) }
.legend { display: flex; flex-wrap: wrap; justify-content: center; gap: 0.2rem 1.5rem; margin-top: 0.4rem }
.legend span { display: inline-flex; align-items: center; gap: 0.35em }

/* The drawing shrinks with the screen, so its numbers and marks have to grow. */
@media (max-width: 40rem) {
  text { font-size: 23px }
  .doubt-mark { scale: 1.7 }

  /* The marks stick out of the drawing, and this keeps them off the voices' names. */
  .clutch > svg { margin-block: 2.5% }
}
