.halves { display: grid; grid-template-columns: minmax(0, 1fr); align-items: start; gap: 1.5rem; }
.halves > * { min-width: 0; overflow-wrap: anywhere; }
.writing { --code-min-height: 20rem; --code-max-height: 58dvh; }
.stale > :global(section) { opacity: 0.55; }

.mistakes { display: grid; gap: 0.6rem; padding: 1rem; border: 2px solid var(--primary-text); background: var(--card); }
.mistakes h2 { font-size: 1.25rem; }
.mistakes ul { display: grid; gap: 0.4rem; margin: 0; padding: 0; list-style: none; }
.mistakes li { margin: 0; }

/* The guide goes under the box if there's room for the preview beside them, and otherwise last. */
@media (width >= 56rem) {
  .halves { grid-template: auto 1fr / repeat(2, minmax(0, 1fr)); }
  .outcome { grid-row: span 2; }
}
