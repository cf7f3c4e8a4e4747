.earnings { margin: 0; padding: 0; list-style: none; font-size: 0.9rem; }

li {
  display: flex;
  gap: 1rem;
  justify-content: space-between;
  margin: 0;
  padding: 0.4rem 0;
  border-top: 1px dashed var(--rule);
}

.why { min-width: 0; overflow-wrap: anywhere; }

.points { flex: none; font: bold 1rem var(--font-typed); color: var(--faded-ink); }

.has-points .points { color: var(--green); }
