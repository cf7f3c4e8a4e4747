.gauge {
  display: flex;
  gap: 0.6rem;
  align-items: center;
  margin: 0;
  font-size: 0.85rem;
  color: var(--faded-ink);
}

progress { flex: none; width: 4rem; }
