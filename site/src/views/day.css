.passage .prompt { margin-top: 0.4rem; color: var(--faint-ink); font-size: 0.88em; font-style: italic }
.asking { display: flex; flex-wrap: wrap; align-items: last baseline; gap: 0.2rem 1rem }
.stakes, .doubts-left, .withdrawal { color: var(--faint-ink); font: 0.82rem/1.45 var(--font-labels) }
.stakes { flex: 1 1 22rem }
.passage .doubts-left { margin-left: auto; font-weight: 600 }

.choices { display: grid; gap: 0.75rem }
.option { display: grid; animation: arrive 0.6s 0.2s both }
.option + .option { animation-delay: 0.4s }

.choice {
  position: relative;
  display: block;
  width: 100%;
  padding: 0;
  border-radius: var(--radius);
  font: inherit;
  text-align: start;
  white-space: normal;
}

.choice .slip { box-shadow: 0 1px 2px #0000000f; transition: translate 0.15s, box-shadow 0.15s }

/* A withdrawn suggestion stays as easy to read as the other. */
.choice:disabled { color: inherit; opacity: 1 }
.choice:disabled .slip { border-style: dashed; box-shadow: none }

/* These hang from the bottom of the suggestion that they belong to. */
.doubt, .answer { margin-inline: calc(0.7 * var(--margin)); border: 1px solid var(--rule); border-top: 0; border-radius: 0 0 var(--radius) var(--radius) }
.doubt { justify-self: end; width: auto; padding: 0.3rem 0.9rem; color: var(--faint-ink); font: 0.82rem/1.45 var(--font-labels) }
.answer { display: grid; gap: 0.3rem; padding: 0.5rem calc(0.7 * var(--margin)); background: var(--slip); scroll-margin-bottom: 1.5rem; animation: arrive 0.6s both }

/* A finger that misses would make a choice that can't be undone. */
@media (pointer: coarse) {
  .doubt { min-height: 2.75rem }
}

.key { display: none }

@media (hover: hover) {
  .key { display: block; position: absolute; top: 0.45rem; right: 0.6rem; font-size: 0.9rem }
  .slip { padding-right: 2.3rem }
  .choice:enabled:hover .slip { border-color: var(--voice, var(--faint-ink)); box-shadow: 0 6px 16px #0000001f; translate: 0 -2px }
}

/* The telling is already on the screen, so only the outcome fades in. */
.settled { animation: none }
.outcome { display: grid; gap: 1.1rem; scroll-margin-bottom: 1.5rem; animation: arrive 0.8s both }
