.notes-wanted {
  display: grid;
  grid-template-columns: minmax(0, 1fr);
  gap: 0.75rem;
  outline: none;
}

h3 { margin: 0; font: normal 1.7rem/1.15 var(--font-heading); }

p { margin: 0; color: var(--faded-chalk); overflow-wrap: anywhere; }

.yet-to-write { color: var(--chalk); }

.writers { display: flex; flex-wrap: wrap; gap: 0.5rem; }

.writers button { min-height: 2.5rem; max-width: 100%; white-space: normal; overflow-wrap: anywhere; }
