.booking { width: min(54rem, 100vw - 1.5rem); }

.booking :global(form) { grid-template-columns: minmax(0, 1fr) 14rem; gap: 1rem 2rem; }

.new-note { width: min(40rem, 100vw - 1.5rem); }

.new-note :global(form) { grid-template-columns: minmax(0, 1fr); }

.new-note textarea { height: 12rem; }

h2 { overflow-wrap: anywhere; }

.fields { display: grid; gap: 0.75rem; }

textarea {
  height: 7.5rem;
  field-sizing: fixed;
  font: 0.9rem/1.45 var(--font-typed);
}

.signed {
  display: grid;
  grid-template-columns: minmax(0, 1fr) auto;
  gap: 0.5rem;
  align-items: center;
}

.signed > label, .signed > .problem { grid-column: 1 / -1; }

p { margin: 0; }

.problem { font-weight: bold; color: var(--red); }

.sealed {
  display: flex;
  flex-wrap: wrap;
  gap: 0.6rem;
  align-items: center;
  padding: 0.75rem;
  border: 1px dashed var(--rule);
}

.sealed button { margin-left: auto; }

figure { align-self: center; margin: 0; }

.blank { color: var(--rule); }

figcaption {
  margin-top: 0.75rem;
  font: italic 0.95rem var(--font-heading);
  text-align: center;
  color: var(--faded-ink);
}

.booking :global(footer) { grid-column: 1 / -1; align-items: center; }

.booking :global(footer p) { margin-right: auto; }

@media (width < 44rem) {
  .booking :global(form), .signed { grid-template-columns: minmax(0, 1fr); }
  textarea { height: 6rem; }
  .booking :global(footer p) { flex-basis: 100%; }
  figure { display: grid; grid-template-columns: 5rem 1fr; gap: 1rem; align-items: center; }
}
