.toolbar { display: flex; align-items: center; gap: 0.25rem; width: 100%; max-width: 36rem; margin-inline: auto }
.toolbar > button { color: var(--faint-ink); font: 0.82rem var(--font-labels) }

/* There's a small egg for each choice, which fills in once it's made. */
.progress { display: flex; flex: 1; min-width: 0; gap: clamp(2px, 0.6vw, 6px) }

.progress span {
  width: 0.55rem;
  height: 0.72rem;
  border: 1px solid var(--faint-ink);
  border-radius: 50% / 60% 60% 40% 40%;
  transition: background 0.6s;
}

.progress .done { background: var(--faint-ink) }

/* Forced colors take away any background that isn't one of the system's own. */
@media (forced-colors: active) {
  .progress .done { background: CanvasText }
}

/* With large text, the eggs need a row of their own. */
@container (width < 16.5rem) {
  .toolbar { flex-wrap: wrap; justify-content: space-between }
  .toolbar > button { padding-inline: 0.15em }
  .toolbar > .icon { width: calc(2.75 * var(--margin)); min-width: 0 }
  .progress { flex-basis: 100% }
}

.words-taken { display: grid; gap: 0.75rem; font-size: 1.1rem }
header { display: flex; align-items: center; justify-content: space-between }
header button { margin-right: calc(-0.5 * var(--margin)) }

/* "Close" stays in sight as a long list scrolls. The offset undoes the sheet's own padding. */
header { position: sticky; top: calc(-1.5 * var(--margin)); margin-block: -0.5rem; padding-block: 0.5rem; background: var(--paper) }

h2 { margin: 0; font-size: 1.6rem; font-weight: 400 }
p { margin: 0; color: var(--faint-ink) }
ul { margin: 0; padding: 0; list-style: none }
li { display: flex; flex-wrap: wrap; align-items: baseline; gap: 0 1rem; padding-block: 0.5rem; border-top: 1px solid var(--rule) }
q { flex: 1 1 7em; font-style: italic }
.struck q { text-decoration: line-through 1px }
small { color: var(--faint-ink); font: 0.78rem var(--font-labels) }
.origin { flex-basis: 100% }
.origin b { color: var(--voice) }

@media print {
  .toolbar { display: none }
}
