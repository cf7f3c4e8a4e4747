.summing-up {
  display: flex;
  flex-wrap: wrap;
  gap: 1rem 2rem;
  align-items: center;
  justify-content: space-between;
}

.winners { font: 1.3rem/1.3 var(--font-heading); color: var(--chalk); overflow-wrap: anywhere; }

.winners b { color: var(--amber); }

dl, dd { margin: 0; }

.score { display: flex; gap: 2.5rem; padding-inline: 2rem; text-align: center; }

.score dt { font: bold 0.95rem var(--font-typed); color: var(--faded-chalk); }

.score dd { font: 3rem/1.1 var(--font-heading); color: var(--amber); }

.files {
  display: grid;
  grid-template-columns: repeat(auto-fill, minmax(16rem, 1fr));
  gap: 1.25rem;
  margin: 0;
  padding: 0;
  list-style: none;
}

/* Unmasking a note makes it taller, which shouldn't move its neighbors' buttons. */
.files:has(:global(.earnings)) { align-items: start; }

.file {
  display: grid;
  gap: 0.9rem;
  align-content: space-between;
  padding: 1rem;
  rotate: -0.6deg;
}

.file:nth-child(2n) { rotate: 0.7deg; }

.exhibit { display: grid; grid-template-columns: 6.5rem minmax(0, 1fr); gap: 0.8rem; }

h3 { margin: 0 0 0.3rem; font: bold 1.1rem var(--font-typed); }

.excerpt {
  display: -webkit-box;
  -webkit-box-orient: vertical;
  -webkit-line-clamp: 6;
  margin: 0;
  overflow: hidden;
  overflow-wrap: anywhere;
  font: 0.8rem/1.4 var(--font-typed);
  color: var(--faded-ink);
}

.waiting { margin: 0; font: italic 1rem var(--font-heading); color: var(--faded-ink); }

.answers { display: block; }

.answers > div {
  display: flex;
  gap: 1rem;
  justify-content: space-between;
  padding: 0.4rem 0;
  border-top: 1px dashed var(--rule);
}

.answers dt { flex: none; color: var(--faded-ink); }

.answers dd { font-weight: bold; text-align: right; overflow-wrap: anywhere; }

.is-right dd { color: var(--green); }

.is-wrong dd { color: var(--red); }

.author { display: grid; place-items: center; min-height: 3.6rem; }

.stamp {
  font-size: 1.3rem;
  text-align: center;
  white-space: normal;
  overflow-wrap: anywhere;
  animation: thump 0.3s ease-in;
}

@keyframes thump {
  from { opacity: 0; scale: 2.5; }
}
