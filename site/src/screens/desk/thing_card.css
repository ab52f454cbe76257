article {
  display: grid;
  grid-template-columns: 4.6rem minmax(0, 1fr);
  align-items: start;
  gap: 0.8rem;
  padding: 0.8rem 1rem;
  border-top: 1px solid var(--border);
  overflow-wrap: anywhere;
}

.side { display: grid; gap: 0.3rem; }
.side button { padding-inline: 0; font-size: 0.82rem; }
.side > :global(.portrait) { border: 2px solid var(--thread); }
.facts { display: grid; grid-template-columns: minmax(0, 1fr); gap: 0.35rem; }
.title { display: flex; align-items: center; justify-content: space-between; gap: 0.5rem; }
.title :global(button) { flex: none; margin-block: -0.35rem; }
.title :global([aria-pressed="true"] svg) { fill: var(--gold); }
h3 { color: var(--thread); font-size: 1.15rem; }
h3 a { color: inherit; text-decoration: none; }
h3 a:hover { text-decoration: underline; }
.notes { color: var(--muted-foreground); font-size: 0.82rem; line-height: 1.3; }

ul { display: grid; gap: 0.3rem; margin: 0; padding: 0; list-style: none; }
li { display: grid; grid-template-columns: minmax(0, 1fr) auto; align-items: baseline; gap: 0.15rem 0.5rem; margin: 0; }
label { margin: 0; font-size: inherit; font-weight: 400; }
.since { color: var(--muted-foreground); font-size: 0.78rem; }

.not-yet, .problem {
  grid-column: 1 / -1;
  display: flex;
  gap: 0.4rem;
  padding: 0.3rem 0.5rem;
  background: var(--highlighter);
  font-size: 0.8rem;
  line-height: 1.3;
}

.problem { background: #b92c19; color: white; }
:is(.not-yet, .problem) :global(svg) { flex: none; margin-top: 0.1rem; }
.references { margin-top: 0.2rem; }
.references .rubric { margin-bottom: 0.25rem; }
.references > div { display: grid; grid-template-columns: repeat(4, minmax(0, 7rem)); gap: 0.3rem; }
.references button { font-size: 0.8rem; }
