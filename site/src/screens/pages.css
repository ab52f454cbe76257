.sheets {
  display: grid;
  grid-template-columns: repeat(auto-fill, minmax(16rem, 1fr));
  gap: 1.25rem;
  padding: 0;
  list-style: none;
}

.sheet {
  display: grid;
  align-content: space-between;
  gap: 0.6rem;
  padding: 1rem 1rem 0.6rem;
  background: var(--card);
  box-shadow: 0 1px 4px rgb(0 0 0 / 0.18);
  text-align: center;
}

.sheet small { color: var(--muted-foreground); }
.panels { display: grid; grid-template-columns: 1fr 1fr; gap: 0.6rem 0.35rem; direction: rtl; }
.panels > :global(a) { direction: ltr; }

/* With an odd number of panels, the first takes a whole row. */
.panels > :global(a:first-child:nth-last-child(odd)) { grid-column: span 2; }
