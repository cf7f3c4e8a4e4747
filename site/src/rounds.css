.notes-wanted {
  display: grid;
  grid-template-columns: minmax(0, 1fr);
  gap: 0.75rem;
  outline: none;
}

h3 { margin: 0; font: normal 1.7rem/1.15 var(--font-heading); }

p { margin: 0; color: var(--faded-chalk); overflow-wrap: anywhere; }

.yet-to-write { color: var(--chalk); }
