.track-record { display: grid; gap: 0.5rem; }

p { margin: 0; }

.pips { display: flex; flex-wrap: wrap; gap: 4px; }

i {
  width: 0.8rem;
  height: 1.05rem;
  border-radius: 50% 50% 45% 45%;
}

.is-right { background: var(--glow); }

.is-wrong { background: #ff6b57; border-radius: 0; }

.is-undecided { border: 2px solid var(--faded-chalk); }
