.standings {
  --surface: #1d242b;
  display: grid;
  grid-template-columns: minmax(0, 1fr);
  gap: 0.75rem;
  max-width: 40rem;
  background: var(--surface);
}

h3 { margin: 0; font: bold 1.1rem var(--font-typed); }

p { margin: 0; color: var(--faded-chalk); }

.standings :global(tr) { --row-background: var(--surface); }

.standings :global(td:last-child) { font-weight: bold; color: var(--amber); }

/* Long names wrap, so the points stay in view on a phone. */
.standings :global(td:nth-child(2)) { width: 100%; white-space: normal; overflow-wrap: anywhere; }

@media (width < 36rem) {
  .standings { padding-inline: 0.75rem; }
  .standings :global(:is(th, td)) { padding-inline: 0.4rem; }
}
