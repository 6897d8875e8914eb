h1 em { color: var(--voice) }
.guesses { display: grid; grid-template-columns: 1fr 1fr; gap: 0.75rem }

.guess {
  display: grid;
  justify-items: center;
  gap: 0.2rem;
  padding: 1.4rem 0.5rem;
  font: inherit;
  font-style: italic;
}

.guess:hover { border-color: var(--voice) }
.guess :global(.name) { font-size: 1.1rem }

.tally {
  display: grid;
  grid-template-columns: 1fr 1fr;
  gap: 0.6rem 1rem;
  margin: 0.3rem 0 0;
  padding-block: 0.9rem;
  border-block: 1px solid var(--rule);
}

.tally div { display: grid; align-content: space-between }
.tally dt { color: var(--faint-ink); font: 0.8rem/1.3 var(--font-labels) }
.tally dd { margin: 0; color: var(--voice); font-size: min(1.9em, 9vw); line-height: 1.2; white-space: nowrap }
.tally div:nth-child(n + 3) dd { color: var(--ink) }
.judgment { font-style: italic }
