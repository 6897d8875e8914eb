.toolbar { display: flex; align-items: center; gap: 0.25rem; width: 100%; max-width: 36rem; margin-inline: auto }
.toolbar > button { color: var(--faint-ink); font: 0.82rem var(--font-labels) }

/* There's a small egg for each choice, which fills in once it's made. */
.progress { display: flex; flex: 1; min-width: 0; gap: clamp(2px, 0.6vw, 6px) }

.progress span {
  width: 0.55rem;
  height: 0.72rem;
  border: 1px solid var(--faint-ink);
  border-radius: 50% / 60% 60% 40% 40%;
  transition: background 0.6s;
}

.progress .done { background: var(--faint-ink) }

/* Forced colors take away any background that isn't one of the system's own. */
@media (forced-colors: active) {
  .progress .done { background: CanvasText }
}

@media print {
  .toolbar { display: none }
}
