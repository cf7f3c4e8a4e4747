.fingerprint {
  display: block;
  width: 100%;
  overflow: visible;
  fill: none;
  stroke: currentColor;
  stroke-linecap: round;
  stroke-linejoin: round;
}

.marked { stroke: var(--red); }

.glow {
  stroke: var(--glow);
  filter: drop-shadow(0 0 4px color-mix(in srgb, var(--glow) 70%, transparent));
  opacity: var(--glow-strength, 1);
  transition: opacity 0.5s;
  animation: kindle 0.45s ease-out;
}

.near { opacity: 0.45; }

.differs { display: none; }

@keyframes kindle {
  from { opacity: 0; }
}
