.form { width: min(42rem, 100vw - 1.5rem); max-width: none; padding: clamp(0.8rem, 3vw, 1.6rem); }
h2 { font-size: 1.4rem; overflow-wrap: anywhere; }
.extra { margin-right: auto; }

/* Fields that sit side by side. */
form :global(.fields) {
  display: grid;
  grid-template-columns: repeat(auto-fit, minmax(var(--least, 9rem), 1fr));
  align-items: start;
  gap: 0.75rem;
}

form :global(.fields > *) { min-width: 0; margin: 0; }

/* A portrait that follows the fields beside it. */
form :global(.with-preview) { display: grid; grid-template-columns: min(9rem, 24%) minmax(0, 1fr); align-items: start; gap: 1.25rem; }
form :global(.with-preview > .portrait) { border: 2px solid var(--frame); }
