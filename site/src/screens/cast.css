.tiles {
  display: grid;
  grid-template-columns: repeat(auto-fill, minmax(min(13rem, 45%), 1fr));
  gap: 1.25rem;
  padding: 0;
  list-style: none;
}

.tiles li { display: grid; }
.tiles :global(.portrait) { aspect-ratio: 4 / 3; margin-bottom: 0.4rem; border: 2px solid var(--frame); }
