/* Each form's own sheet gives its width, and lays out its form and footer by :global. */
.form-dialog { max-width: none; color: var(--ink); background: var(--paper); }

form { display: grid; grid-template-columns: minmax(0, 1fr); max-width: none; }

footer { justify-content: end; }

p { margin: 0; }

.problem { font-weight: bold; color: var(--red); }
