/* What gives way when the text is large for its window. test/large_text.py checks that it all fits. */

/* A margin in rems would grow with the text, and leave it no room. So a margin of n rem is written
   as n times this, which is 1rem until the window's shorter side is under 20rem. */
:root { --margin: min(1rem, 5vmin) }

/* A dialog has its usual spacing, counted in margins. The browser keeps 34px, or 2.125rem, of the
   window's width clear, and the look pads a dialog by 1.5rem. A question may be almost as tall as
   the window, so that its buttons fit. */
dialog {
  --dialog-padding: calc(1.5 * var(--margin));
  max-width: calc(100% - 2.125 * var(--margin));
  padding: var(--dialog-padding);
}

dialog.confirm { max-height: calc(100% - var(--margin)) }

/* In a column of text this narrow, nothing fits two abreast, and the eggs need a row of their own.
   Each rule begins with .leaf so that it outranks the view's own sheet. */
@container (width < 16.5rem) {
  .leaf :is(.guesses, .tally) { grid-template-columns: 1fr }
  .leaf .toolbar { flex-wrap: wrap; justify-content: space-between }
  .leaf .progress { flex-basis: 100% }
  .leaf .toolbar > button { padding-inline: 0.15em }

  /* 2.75rem is the size that the look gives a button for a finger. */
  .leaf .toolbar > .icon { width: calc(2.75 * var(--margin)); min-width: 0 }
}

/* The notice that it couldn't save would be too tall to scroll clear of, so it takes the window's
   whole width and has less room around its words. */
@media (max-width: 20rem) {
  #notices { inset: auto var(--margin) var(--margin); max-width: none; padding-inline: calc(0.75 * var(--margin)) }
  #notices p { gap: calc(0.5 * var(--margin)); margin-block: calc(0.5 * var(--margin)) }
}
