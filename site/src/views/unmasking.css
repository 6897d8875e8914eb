.note { margin: 0; font: 0.82rem/1.45 var(--font-labels) }
.motive { padding-top: 0.5rem; border-top: 1px solid color-mix(in oklab, var(--voice) 25%, transparent) }
.sources { color: var(--faint-ink) }
.sources a { color: inherit; text-decoration: underline; white-space: nowrap }

.reply { margin: 0; font-size: 0.9em; line-height: 1.4 }
q { font-style: italic }

.finding {
  display: inline-flex;
  align-items: center;
  gap: 0.3em;
  margin-right: 0.2em;
  padding: 0 0.5rem;
  border: 1px solid;
  border-radius: 1rem;
  color: var(--voice);
  font: 600 0.75rem/1.5 var(--font-labels);
  vertical-align: -0.05em;
}
