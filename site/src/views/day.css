.passage .prompt { margin-top: 0.4rem; color: var(--faint-ink); font-size: 0.88em; font-style: italic }
.choices { display: grid; gap: 0.75rem }

.choice {
  position: relative;
  display: block;
  width: 100%;
  padding: 0;
  border-radius: var(--radius);
  font: inherit;
  text-align: start;
  white-space: normal;
  animation: arrive 0.6s 0.2s both;
}

.choice + .choice { animation-delay: 0.4s }
.choice .slip { box-shadow: 0 1px 2px #0000000f; transition: translate 0.15s, box-shadow 0.15s }

.key { display: none }

@media (hover: hover) {
  .key { display: block; position: absolute; top: 0.45rem; right: 0.6rem; font-size: 0.9rem }
  .slip { padding-right: 2.3rem }
  .choice:hover .slip { border-color: var(--voice, var(--faint-ink)); box-shadow: 0 6px 16px #0000001f; translate: 0 -2px }
}

/* The telling is already on the screen, so only the outcome fades in. */
.settled { animation: none }
.outcome { display: grid; gap: 1.1rem; scroll-margin-bottom: 1.5rem; animation: arrive 0.8s both }
