h1 { color: var(--thread); overflow-wrap: anywhere; }
.rubric { margin: 0; }

ol {
  display: grid;
  grid-template-columns: repeat(auto-fill, minmax(min(100%, 17rem), 1fr));
  gap: 1rem;
  margin: 0;
  padding: 0;
  list-style: none;
}

.era {
  display: grid;
  grid-template-columns: minmax(0, 1fr);
  align-content: start;
  gap: 0.6rem;
  margin: 0;
  padding: 0.8rem;
  border: 2px solid var(--frame);
  background: var(--card);
  overflow-wrap: anywhere;
}

.era > :global(.portrait) { aspect-ratio: 4 / 3; border: 1px solid var(--border); }
.new strong { padding-inline: 0.2rem; background: var(--highlighter); }
.panels { display: grid; grid-template-columns: repeat(4, minmax(0, 1fr)); gap: 0.3rem; }
