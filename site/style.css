@import "stet/look";

/* The page is a detective's desk at night, with paper on it. Each view's own styles are beside it, in src/. */
@palette { color: #f2b544; gray: cool }

:root {
  --desk: #141b22;
  --lamp: #26323a;
  --chalk: #ece6d8;
  --faded-chalk: #a9b3b8;
  --paper: #f3ead6;
  --ink: #1f2430;
  --faded-ink: #5f5a50;
  --rule: #b9ab8c;
  --red: #b32d1e;
  --green: #1c6b45;
  --amber: #f2b544;
  --glow: #6dffc4;
  --font-heading: "Iowan Old Style", "Palatino Linotype", Palatino, Georgia, "Liberation Serif", serif;
  --font-typed: "American Typewriter", "Courier Prime", "Courier New", "Liberation Mono", monospace;
  --font-size: 16px;
  --radius: 4px;
}

html { background: var(--desk); }

body {
  min-height: 100dvh;
  background: radial-gradient(70rem 40rem at 50% 0, var(--lamp), transparent) no-repeat var(--desk);
}

.desk {
  color: var(--chalk);
  background: none;
  max-width: 76rem;
  margin: 0 auto;
  padding: 0 clamp(1rem, 3vw, 2rem) 3rem;

  /* A phone widens its viewport for anything that sticks out, even a stamp that's still landing, and the page then jumps under a tap. */
  overflow-x: clip;
}

.masthead {
  display: flex;
  flex-wrap: wrap;
  gap: 0.75rem;
  align-items: center;
  justify-content: space-between;
  padding: 1rem 0 0.6rem;
}

h1 {
  display: flex;
  gap: 0.5rem;
  align-items: center;
  margin: 0;
  font: bold clamp(1.05rem, 4.6vw, 1.3rem) var(--font-typed);
}

h1 svg { width: 1.7rem; height: 1.7rem; color: var(--amber); }

h2 {
  margin: 0;
  font: normal clamp(1.7rem, 3.4vw, 2.3rem)/1.08 var(--font-heading);
  letter-spacing: -0.01em;
}

h2 em { color: var(--amber); }

hgroup > p {
  max-width: 44rem;
  margin: 0.75rem 0 0;
  font-size: 1.05rem;
  line-height: 1.55;
  color: var(--faded-chalk);
}

[role="tablist"] { margin-bottom: 1.5rem; }

[role="tab"] { font: bold 1rem var(--font-typed); }

[role="tab"][aria-selected="true"] { color: var(--amber); }

#screen { outline: none; }

.screen { display: grid; grid-template-columns: minmax(0, 1fr); gap: 1.25rem; }

.panel {
  padding: 1rem 1.25rem;
  border: 1px solid #ffffff1f;
  border-radius: 8px;
  background: #ffffff0a;
}

.desk .primary, .row > button { min-height: 2.5rem; padding-inline: 1rem; }

.desk .primary { font-weight: bold; }

/* A button for each guest, for when the device is passed around. */
.names { display: flex; flex-wrap: wrap; gap: 0.5rem; }

.names > button {
  min-height: 2.5rem;
  max-width: 100%;
  border: 1px solid #ffffff40;
  white-space: normal;
  overflow-wrap: anywhere;
}

dialog.confirm { overflow-wrap: anywhere; }

.paper {
  color-scheme: light;
  color: var(--ink);
  background: linear-gradient(160deg, #fff6, transparent 40%, #8a6d2f1a) var(--paper);
  border-radius: 3px;
  box-shadow: 0 1px 2px #0008, 0 10px 24px #0006;
}

.stamp {
  display: inline-block;
  padding: 0.15em 0.5em;
  border: 0.2em double;
  border-radius: 4px;
  font: bold 0.85rem var(--font-typed);
  letter-spacing: 0.06em;
  text-transform: uppercase;
  white-space: nowrap;
  color: var(--red);
  background: color-mix(in srgb, var(--paper) 90%, transparent);
  rotate: -7deg;
}

.stamp.is-right { color: var(--green); }

.stamp.is-undecided { color: var(--faded-ink); }

@media (width < 36rem) {
  [role="tablist"] { gap: 0; justify-content: space-between; margin-bottom: 1rem; }
  [role="tab"] { font: bold 0.82rem var(--font-sans); }
}

@media (prefers-reduced-motion: reduce) {
  *, ::before, ::after { animation: none !important; transition: none !important; }
}
