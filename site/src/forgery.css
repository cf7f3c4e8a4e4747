.bench {
  display: grid;
  grid-template-columns: minmax(0, 1fr) 27rem;
  gap: 1.25rem;
}

.pad { display: grid; gap: 0.9rem; }

textarea {
  height: 13rem;
  padding: 1rem 1.25rem;
  field-sizing: fixed;
  font: 1.05rem/1.5 var(--font-typed);
}

.panel { display: grid; gap: 1rem; align-content: space-between; }

p { margin: 0; }

@media (width < 58rem) {
  .bench { grid-template-columns: minmax(0, 1fr); }
}
