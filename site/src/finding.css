.finding { display: grid; gap: 0.3rem; animation: appear 0.5s; }

h3 { margin: 0; font: normal 1.7rem/1.15 var(--font-heading); overflow-wrap: anywhere; }

em { color: var(--glow); }

p { margin: 0; color: var(--faded-chalk); overflow-wrap: anywhere; }

.left-out { font-size: 0.85rem; }

@keyframes appear {
  from { opacity: 0; translate: 0 0.4rem; }
}
