.specimen {
  display: grid;
  gap: 0.6rem;
  padding: 1rem 1.25rem;
  rotate: 0.5deg;
}

h3 {
  margin: 0;
  font: bold 1.15rem var(--font-typed);
  overflow-wrap: anywhere;
}

h3 small {
  margin-left: 0.6rem;
  white-space: nowrap;
  font: italic 0.95rem var(--font-heading);
  color: var(--faded-ink);
}

.glass {
  position: relative;
  display: block;
  width: min(100%, 20.5rem);
  margin: 0 auto;
  padding: 0;
  border: 0;
}

label {
  position: absolute;
  display: block;
  translate: -50% -50%;
  padding: 0.15rem 0.3rem;
  border-radius: 3px;
  font: bold 0.75rem/1 var(--font-typed);
  background: color-mix(in srgb, var(--paper) 92%, transparent);
  cursor: pointer;
}

/* The radio button is unseen, and reaches past its label to be easy to point at. */
input {
  position: absolute;
  inset: -0.7rem -0.4rem;
  width: auto;
  height: auto;
  margin: 0;
  opacity: 0;
  cursor: pointer;
}

label:has(:checked) {
  color: white;
  background: var(--red);
}

label:has(:focus-visible) { outline: 2px solid var(--ink); }

.habit {
  min-height: 2lh;
  margin: 0;
  text-align: center;
  text-wrap: balance;
  font-size: 0.95rem;
}

.source {
  height: 7.2rem;
  font-size: 0.92rem;
  padding: 0.5rem 0.2rem 0;
  overflow-y: auto;
  border-top: 1px dashed var(--rule);
}
