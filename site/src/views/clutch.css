.clutch { display: grid; gap: 0.2rem; margin: 2.5rem 0 0; break-inside: avoid }
svg { width: 100%; height: auto }
figcaption { max-width: 40rem; margin: 0.6rem auto 0; color: var(--faint-ink); font: 0.85rem/1.5 var(--font-labels); text-align: center; text-wrap: balance }

.route { fill: none; stroke: var(--ink); stroke-width: 2.5; stroke-linejoin: round }
.column { fill: transparent }
a:is(:hover, :focus-visible) .column { fill: color-mix(in oklab, var(--ink) 8%, transparent) }
a { text-decoration: none }
text { fill: var(--faint-ink); font: 12px var(--font-labels); text-anchor: middle; dominant-baseline: central }

.band rect { fill: var(--voice); stroke: var(--paper); stroke-width: 1 }
.specks { stroke: var(--paper); stroke-width: 3.2; stroke-linecap: round }
.outline { fill: none; stroke: var(--voice); stroke-width: 3 }
.suggestion:not(.followed) { opacity: 0.7 }

/* The drawing shrinks with the screen, so its numbers have to grow. */
@media (max-width: 40rem) {
  text { font-size: 23px }
}
