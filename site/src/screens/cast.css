.tiles {
  display: grid;
  grid-template-columns: repeat(auto-fill, minmax(min(13rem, 45%), 1fr));
  gap: 1.25rem;
  padding: 0;
  list-style: none;
}

.tiles a { display: grid; color: inherit; text-decoration: none; overflow-wrap: anywhere; }
.tiles a:hover :global(.portrait) { box-shadow: 3px 3px 0 var(--primary-text); }
.tiles :global(.portrait) { aspect-ratio: 4 / 3; margin-bottom: 0.4rem; border: 2px solid var(--frame); }

.add {
  display: flex;
  align-items: center;
  justify-content: center;
  gap: 0.4rem;
  width: 100%;
  aspect-ratio: 4 / 3;
  border: 2px dashed var(--input);
  color: var(--muted-foreground);
}

.add:hover { border-color: var(--frame); color: var(--foreground); }
