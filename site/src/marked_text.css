.writing {
  margin: 0;
  font: 1em/1.55 var(--font-typed);
  color: var(--faded-ink);
  white-space: pre-line;
  overflow-wrap: anywhere;
}

b { color: var(--ink); }

.marked {
  color: white;
  background: var(--red);
  border-radius: 2px;
  box-shadow: 0 0 0 2px var(--red);
}
