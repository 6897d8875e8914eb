.words-taken { display: grid; gap: 0.75rem; font-size: 1.1rem }

/* "Close" stays in sight as a long list scrolls. The offset undoes the sheet's own padding. */
header {
  position: sticky;
  top: calc(-1 * var(--dialog-padding));
  display: flex;
  align-items: center;
  justify-content: space-between;
  margin-block: -0.5rem;
  padding-block: 0.5rem;
  background: var(--paper);
}

/* The button is wider than its cross, which this brings out toward the list's edge. */
header button { margin-right: calc(-0.5 * var(--margin)) }

h2 { margin: 0; font-size: 1.6rem; font-weight: 400 }
p { margin: 0; color: var(--faint-ink) }
ul { margin: 0; padding: 0; list-style: none }
li { display: flex; flex-wrap: wrap; align-items: baseline; gap: 0 1rem; padding-block: 0.5rem; border-top: 1px solid var(--rule) }
q { flex: 1 1 7em; font-style: italic }
.struck q { text-decoration: line-through 1px }
small { color: var(--faint-ink); font: 0.78rem var(--font-labels) }
.origin { flex-basis: 100% }
.origin b { color: var(--voice) }
