@import "stet/look";
@import "./art.css";
@import "./large_text.css";

@palette { color: #8a6420; gray: warm; buttons: ink }

:root {
  --font-sans: "Iowan Old Style", "Palatino Linotype", Palatino, Charter, Georgia, "Liberation Serif", serif;
  --font-heading: var(--font-sans);
  --font-labels: system-ui, sans-serif;
  --radius: 0.6rem;
  --paper: light-dark(#f8f2e4, #1b1a1d);
  --slip: light-dark(#fffdf7, #27252a);
  --ink: light-dark(#2b2521, #ece4d4);
  --faint-ink: light-dark(#6a5f53, #b0a797);
  --rule: light-dark(#d9ccb2, #464148);
  --blood: light-dark(#ab3420, #ff9a80);
  --reed: light-dark(#11686c, #6fd0c8);

  /* --margin is 1rem, except where large text needs the room, as large_text.css explains. */
  --page-margin: calc(1.1 * var(--margin));
  --round-button-padding: 0.65rem calc(1.5 * var(--margin));
}

body, dialog { background: var(--paper); color: var(--ink) }
[tabindex="-1"]:focus { outline: none }

/* Whatever is inside one of these takes that voice's color from --voice. */
.voice-blood { --voice: var(--blood) }
.voice-reed { --voice: var(--reed) }

.name {
  display: inline-flex;
  align-items: center;
  gap: 0.35em;
  color: var(--voice);
  font: 700 0.75rem/1.6 var(--font-labels);
  letter-spacing: 0.1em;
  text-transform: uppercase;
}

.slip, .tinted {
  display: block;
  padding: 0.8rem calc(1.15 * var(--margin));
  border: 1px solid var(--rule);
  border-radius: var(--radius);
  background: var(--slip);
}

.tinted {
  border-color: color-mix(in oklab, var(--voice) 45%, var(--slip));
  background: color-mix(in oklab, var(--voice) 11%, var(--slip));
}

.slip :is(.urging, .reasons) { display: block; text-wrap: pretty }
.slip .reasons { font-style: italic }

.eyebrow {
  color: var(--faint-ink);
  font: 600 0.75rem/1.6 var(--font-labels);
  letter-spacing: 0.14em;
  text-transform: uppercase;
}

/* The page is an open book, with a picture on the left. On a phone the picture goes on top. */
.spread {
  /* On top, the picture needs no more height than its middle takes at the window's full width. The
     300px lets a short phone's picture fill its width, so long as that leaves room for the text. */
  --plate-height: min(100vw * var(--never-cropped), clamp(38dvh, 300px, 55dvh));

  display: grid;
  min-height: 100dvh;
  grid-template: auto 1fr / minmax(0, 1fr);
}

.plate { container-type: size; display: grid; place-content: center; height: var(--plate-height); background: var(--paper) }
.leaf { container-type: inline-size; display: flex; flex-direction: column; gap: 0.6rem; padding: 0.9rem clamp(var(--page-margin), 4vw, 4rem) 2rem }

/* If there's room, the picture stays in sight, since it changes with each choice. */
@media (min-height: 40rem) {
  .plate { position: sticky; top: 0; z-index: 1 }

  /* Otherwise the browser would think that a focused control under the picture was in view. */
  .leaf :is(a, button) { scroll-margin-top: calc(var(--plate-height) + 0.5rem) }
}

@media (min-width: 56rem), (min-width: 36rem) and (orientation: landscape) {
  .spread { grid-template: 1fr / minmax(0, 1fr) minmax(0, 1fr) }
  .plate { position: sticky; top: 0; height: 100dvh }
  .leaf :is(a, button) { scroll-margin-top: 0 }

  /* The text hangs from a fixed height, so that it doesn't jump when an outcome is added. */
  .leaf .passage { margin-top: max(0rem, 50dvh - 21rem) }
  .leaf .cover { margin-block: auto }

  /* "Words you took" opens over the picture, so that the suggestions can be checked against it. */
  .over-plate { max-width: 50vw }
  .over-plate::backdrop { background: none; backdrop-filter: none }
}

.passage {
  display: grid;
  gap: 1rem;
  width: 100%;
  max-width: 36rem;
  margin-inline: auto;
  font-size: clamp(1.08rem, 0.9rem + 0.4vw, 1.3rem);
  line-height: 1.5;
  animation: arrive 0.6s both;
}

.passage h1 { margin: 0.15em 0 0; font-size: min(2em, 14vw); font-weight: 400; line-height: 1.12; letter-spacing: -0.01em }
.passage p { margin: 0 }

.passage .onward {
  justify-self: start;
  padding: var(--round-button-padding);
  border-radius: 2rem;
  font-size: 1.1rem;
  white-space: normal;
}

@media print {
  .spread { display: block; min-height: 0 }
  .plate { position: static; height: 13cm }
  .passage .onward { display: none }
}

@keyframes arrive {
  from { opacity: 0 }
}

@media (prefers-reduced-motion: reduce) {
  *, ::before, ::after { animation: none !important; transition: none !important }
}
