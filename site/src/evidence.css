.evidence { --surface: #1d242b; padding-block: 0.4rem; background: var(--surface); }

summary { font: bold 1rem var(--font-typed); cursor: pointer; }

p { margin: 0.6rem 0; }

i { font: italic 1.1rem var(--font-heading); }

[data-ridges="Agree"] { color: var(--glow); }

[data-ridges="Differ"] { color: var(--amber); }

.evidence :global(tr) { --row-background: var(--surface); }
