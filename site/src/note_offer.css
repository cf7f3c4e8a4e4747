.note-offer { display: grid; gap: 0.5rem; align-items: center; min-height: 2.5rem; }

button {
  min-height: 2.5rem;
  padding-block: 0.4rem;
  border: 1px solid var(--rule);
  font-size: 0.9rem;
  line-height: 1.3;
  white-space: normal;
  overflow-wrap: anywhere;
}

p { margin: 0; font-size: 0.9rem; font-weight: bold; overflow-wrap: anywhere; }

.added { color: var(--green); }

.problem { color: var(--red); }
