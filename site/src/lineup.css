.envelope { min-height: 2rem; }

.envelope[aria-pressed="true"] { color: var(--ink); background: var(--paper); }

.hearing {
  display: grid;
  grid-template: "note controls" minmax(15rem, auto) "table table" / minmax(0, 1fr) 27rem;
  gap: 1.25rem;
}

.note {
  grid-area: note;
  max-height: 20rem;
  padding: 1.25rem 1.5rem;
  overflow-y: auto;
  font-size: 1.05rem;
}

.table { grid-area: table; }

.controls {
  grid-area: controls;
  display: flex;
  flex-direction: column;
  gap: 0.75rem;
  justify-content: space-between;
}

.controls > :global(.track-record) { margin-top: auto; font-size: 0.85rem; }

h3 { margin: 0 0 0.3rem; font: normal 1.7rem/1.15 var(--font-heading); }

p { margin: 0; color: var(--faded-chalk); overflow-wrap: anywhere; }

@media (width < 58rem) {
  .hearing { grid-template: "note" "table" "controls" / minmax(0, 1fr); }
  .note { max-height: 30rem; padding: 1rem; font-size: 0.92rem; }
}

@media (width < 36rem) {
  .envelope { padding-inline: 0.6rem; }
  .envelope :global(svg) { display: none; }
}
