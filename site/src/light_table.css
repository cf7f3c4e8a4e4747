.light-table {
  --columns: var(--slots);
  display: grid;
  grid-template-columns: repeat(var(--columns), minmax(0, 14.5rem));
  grid-auto-rows: 1fr;
  justify-content: center;
  padding: 0.5rem;
  border: 1px solid #6dffc426;
  border-radius: 12px;
  background:
    linear-gradient(#ffffff07 1px, transparent 0) 0 0 / 24px 24px,
    linear-gradient(90deg, #ffffff07 1px, transparent 0) 0 0 / 24px 24px,
    radial-gradient(closest-side, #0f1c22, #070b10);
  box-shadow: inset 0 0 3rem #000;
}

.slot {
  position: relative;
  display: flex;
  flex-direction: column;
  gap: 0;
  align-items: center;
  justify-content: start;
  width: auto;
  height: auto;
  padding: 0.7rem clamp(0.35rem, 7vw / var(--columns), 1.3rem) 0.4rem;
  border: 0;
  border-radius: 8px;
  text-align: center;
  white-space: normal;
  background: none;
}

strong {
  margin-top: 0.4rem;
  font: bold clamp(0.75rem, 2vw, 1rem) var(--font-typed);
  color: var(--chalk);
  overflow-wrap: anywhere;
}

.home, .mystery { grid-area: 1 / 1; color: var(--amber); }

.home strong { color: inherit; }

.outline {
  width: 100%;
  aspect-ratio: 200 / 260;
  border: 1px dashed #f2b54455;
  border-radius: 46% 46% 42% 42% / 44% 44% 40% 40%;
}

/* A print keeps an afterglow, which is brighter the closer the match was. */
.candidate { --glow-strength: calc(0.15 + var(--likeness) * var(--likeness)); color: #6f8598; }

/* Under the mystery print, only that one glows, so the two sets of ridges stay distinct. */
.covered { --glow-strength: 0; color: #46596a; }

.candidate:hover { background: #ffffff0d; }

.likeness { min-height: 1lh; font-size: 0.9rem; color: var(--faded-chalk); }

.covered .likeness { font-weight: bold; color: var(--glow); }

.stamp { position: absolute; top: 0.6rem; right: 0; z-index: 1; font-size: clamp(0.6rem, 1.6vw, 0.85rem); }

/* Every slot is the same size, so moving by whole widths and heights lands on another. */
.mystery {
  translate:
    calc(mod(var(--slot), var(--columns)) * 100%)
    calc(round(down, var(--slot) / var(--columns)) * 100%);
  transition: translate 0.6s ease-in-out;
  pointer-events: none;
  will-change: translate;
}

.mystery :global(.glow) { filter: drop-shadow(0 0 7px #6dffc4aa); }

.drifting { transition-duration: 1.5s; }

@media (width < 64rem) {
  .light-table { --columns: min(var(--slots), 5); }
}

@media (width < 40rem) {
  .light-table { --columns: 3; }
}
