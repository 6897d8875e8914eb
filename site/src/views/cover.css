.cover { gap: 1.25rem }
.cover h1 { font-size: min(3.1em, 11vw); line-height: 1 }
.cover h1 em { display: block }

.introductions {
  display: grid;
  grid-template-columns: repeat(auto-fit, minmax(min(13rem, 100%), 1fr));
  gap: 0.75rem;
  font-size: 0.88em;
}

.sample { color: var(--voice); font-style: italic }
