.form { width: min(42rem, 100vw - 1.5rem); max-width: none; }
h2 { font-size: 1.4rem; overflow-wrap: anywhere; }
.extra { margin-right: auto; }

/* Fields that sit side by side. */
form :global(.fields) {
  display: grid;
  grid-template-columns: repeat(auto-fit, minmax(var(--least, 9rem), 1fr));
  align-items: start;
  gap: 0.75rem;
}

form :global(.fields > *) { min-width: 0; margin: 0; }
