section { padding: 0.8rem 1rem; border: 2px solid var(--frame); background: var(--card); }
section:global(.appearing), section:global(.dropped) { border-color: var(--primary-text); }
ul { display: grid; gap: 0.7rem; margin: 0; padding: 0; list-style: none; }
li { margin: 0; }
.line { font-size: 0.93rem; }
del { color: var(--muted-foreground); }
