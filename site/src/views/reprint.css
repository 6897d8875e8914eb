.reprint {
  max-width: 60rem;
  margin-inline: auto;
  padding: 4rem var(--page-margin) 2rem;
  font-size: 1.1rem;
  line-height: 1.5;
}

.centered { max-width: 38rem; margin-inline: auto; text-align: center }
h2 { margin: 0 0 0.6rem; font-size: clamp(1.9rem, 5vw, 2.6rem); font-weight: 400; line-height: 1.15 }
p { margin: 0 }

/* A chapter's title sits in a rule across the page. */
h3 { display: flex; align-items: center; gap: 1rem; margin: 3.5rem 0 0; break-after: avoid }
h3::before, h3::after { content: ""; flex: 1; border-top: 1px solid var(--rule) }

.entry { display: grid; gap: 0.9rem; padding-top: 2.5rem; break-inside: avoid }
h4 { margin: 0; font-size: 1.6rem; font-weight: 400 }
h4 small { margin-left: 0.4em; color: var(--faint-ink); font: 0.85rem var(--font-labels); white-space: nowrap }
.telling, .result { max-width: 44rem }

.pair { display: grid; grid-template-columns: repeat(auto-fit, minmax(min(19rem, 100%), 1fr)); gap: 0.9rem }
.slip { display: flex; flex-direction: column; gap: 0.45rem; print-color-adjust: exact }
.followed { border-color: var(--voice); box-shadow: 0 0 0 1.5px var(--voice) }
.byline { display: flex; flex-wrap: wrap; gap: 0.2rem; align-items: center; justify-content: space-between; min-height: 1.4rem }
.words { flex: 1 }

.seal {
  display: inline-flex;
  align-items: center;
  gap: 0.3em;
  padding: 0.1rem 0.6rem;
  border-radius: 1rem;
  background: var(--voice);
  color: var(--slip);
  font: 600 0.75rem/1.5 var(--font-labels);
}

footer { display: flex; flex-wrap: wrap; justify-content: center; gap: 0.75rem; margin-top: 3.5rem; padding-block: 2.5rem; border-top: 1px solid var(--rule) }
footer button { padding: var(--round-button-padding); border-radius: 2rem; font-size: 1.1rem }

@media print {
  footer { display: none }
}
