.halves { display: grid; grid-template-columns: repeat(auto-fit, minmax(min(100%, 24rem), 1fr)); align-items: start; gap: 1.5rem; }
.halves > * { min-width: 0; overflow-wrap: anywhere; }
.writing { --code-min-height: 20rem; --code-max-height: 58dvh; }
.stale > :global(section) { opacity: 0.55; }

.mistakes { display: grid; gap: 0.6rem; padding: 1rem; border: 2px solid var(--primary-text); background: var(--card); }
.mistakes h2 { font-size: 1.25rem; }
.mistakes ul { display: grid; gap: 0.4rem; margin: 0; padding: 0; list-style: none; }
.mistakes li { margin: 0; }
