ol { display: grid; gap: 1rem; margin: 0; padding: 0; list-style: none; }

li {
  display: flex;
  flex-wrap: wrap;
  align-items: center;
  gap: 1rem 1.5rem;
  margin: 0;
  padding: 1rem;
  border: 2px solid var(--frame);
  background: var(--card);
}

li > :global(a) { width: 14rem; }
.words { flex: 1 1 16rem; display: grid; justify-items: start; gap: 0.4rem; overflow-wrap: anywhere; }
.words .rubric { margin: 0; }
h2 { font-size: 1.35rem; }
.pair { display: flex; gap: 0.75rem; }
figure { width: 6rem; margin: 0; text-align: center; }
figure :global(.portrait) { border: 1px solid var(--border); }
