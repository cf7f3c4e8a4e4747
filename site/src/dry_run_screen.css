.summary {
  display: flex;
  flex-wrap: wrap;
  gap: 1rem;
  align-items: center;
  justify-content: space-between;
}

.piles {
  display: grid;
  grid-template-columns: repeat(auto-fill, minmax(min(100%, 30rem), 1fr));
  gap: 1.25rem 3rem;
}

h3 { margin: 0 0 0.6rem; font: bold 1.05rem var(--font-typed); }

ul {
  display: grid;
  grid-template-columns: repeat(auto-fill, minmax(6rem, 1fr));
  gap: 0.75rem;
  margin: 0;
  padding: 0;
  list-style: none;
}

.scrap {
  position: relative;
  display: block;
  width: 100%;
  transition: translate 0.15s;
  outline-offset: -4px;
  padding: 0.6rem 0.6rem 0.8rem;
  text-align: center;
  rotate: -1.5deg;
  clip-path: polygon(0 0, 100% 0, 100% 97%, 88% 100%, 74% 96%, 61% 99%, 45% 96%, 30% 100%, 16% 97%, 0 99%);
}

li:nth-child(2n) .scrap { rotate: 1.5deg; }

.scrap:hover { translate: 0 -3px; }

.stamp {
  position: absolute;
  bottom: 2.1rem;
  left: 50%;
  translate: -50%;
  font-size: 0.72rem;
}

small { font-size: 0.7rem; color: var(--faded-ink); white-space: nowrap; }

.trial { width: min(64rem, 100vw - 1.5rem); max-width: none; background: var(--desk); }

header { display: flex; gap: 1rem; align-items: center; justify-content: space-between; }

header h3 { margin: 0; }
