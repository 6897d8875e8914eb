mark {
  padding: 0 0.12em;
  border-radius: 0.2em;
  background: color-mix(in oklab, var(--voice) 12%, var(--slip));
  color: var(--voice);
  text-decoration: underline wavy 1px;
  text-underline-offset: 0.22em;
  box-decoration-break: clone;
}
