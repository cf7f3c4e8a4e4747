.suspects {
  display: grid;
  grid-template-columns: minmax(0, 1fr) 25rem;
  gap: 3rem;
  align-items: start;
}

.roster {
  display: grid;
  gap: 1.75rem;
}

h2 { font-size: clamp(2rem, 4.6vw, 3.5rem); }

.cards {
  display: grid;
  grid-template-columns: repeat(auto-fill, minmax(8.75rem, 1fr));
  gap: 1rem;
  margin: 0;
  padding: 0;
  list-style: none;
}

.suspect {
  position: relative;
  padding: 0.8rem;
  text-align: center;
  rotate: -1deg;
  transition: translate 0.15s;
}

.suspect:nth-child(2n) { rotate: 1.2deg; }

.suspect:hover { translate: 0 -3px; }

.suspect:has([aria-pressed="true"]) { outline: 3px solid var(--amber); outline-offset: 3px; }

.suspect > .plain {
  display: grid;
  gap: 0.5rem;
  width: 100%;
  text-align: center;
  background: none;
}

strong {
  font: bold 0.95rem var(--font-typed);
  overflow-wrap: anywhere;
}

.suspect p { margin: 0.15rem 0 0; }

.tells { font: italic 1rem var(--font-heading); color: var(--red); }

.size { font-size: 0.8rem; color: var(--faded-ink); }

.caution { font-size: 0.8rem; line-height: 1.3; color: var(--red); }

.stamp { position: absolute; top: 30%; left: 50%; translate: -50%; pointer-events: none; }

.tools { margin: 0.2rem 0 -0.4rem; background: none; }

.vacancy button {
  display: grid;
  gap: 0.5rem;
  place-content: center;
  justify-items: center;
  width: 100%;
  height: 100%;
  min-height: 15rem;
  border: 2px dashed var(--amber);
  font-weight: bold;
  color: var(--amber);
}

.rules { padding: 1.5rem 1.75rem; rotate: 0.8deg; }

.rules h3 { margin: 0 0 1rem; font: bold 1.2rem var(--font-typed); }

.rules ol { display: grid; gap: 0.9rem; margin: 0; font: 1.1rem/1.4 var(--font-heading); }

@media (width < 58rem) {
  .suspects { grid-template-columns: minmax(0, 1fr); gap: 2rem; }
}
