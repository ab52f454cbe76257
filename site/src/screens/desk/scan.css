.buttons { display: flex; flex-wrap: wrap; justify-content: center; color: var(--muted-foreground); }
.zoom { width: min(70rem, 100vw - 1.5rem); max-width: none; }
.light-table { height: 72dvh; }
.light-table :global(img.art) { width: auto; }
