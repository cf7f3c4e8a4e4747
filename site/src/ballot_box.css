p { margin: 0; overflow-wrap: anywhere; }

.ballot-box { display: grid; grid-template-columns: minmax(0, 1fr); gap: 0.75rem; }

.ballot-box p { color: var(--faded-chalk); }

b, .turnout { color: var(--chalk); }

.ballot { width: min(40rem, 100vw - 1.5rem); }

h2 { overflow-wrap: anywhere; }

.question {
  display: grid;
  grid-template-columns: minmax(0, 1fr);
  gap: 0.6rem;
  padding-top: 1rem;
  border-top: 1px dashed var(--rule);
}

h3 { margin: 0; font: bold 1.1rem var(--font-typed); }

.text {
  max-height: 60dvh;
  overflow-y: auto;
  font: 0.9rem/1.45 var(--font-typed);
  white-space: pre-line;
}

select { width: 100%; min-width: 0; }

.ballot :global(footer p) { flex-basis: 100%; overflow-wrap: anywhere; }
