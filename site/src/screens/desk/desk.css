.desk {
  display: grid;
  grid-template-columns: minmax(0, 1fr) clamp(22rem, 30vw, 28rem);
  align-items: start;
  gap: 1.75rem;
  width: min(100%, 104rem);
  margin-inline: auto;
  padding: 1.25rem clamp(1rem, 3vw, 2rem) 2rem;
}

.board { display: grid; grid-template-columns: minmax(0, 1fr); gap: 0.9rem; }
header { display: flex; flex-wrap: wrap; align-items: center; justify-content: space-between; gap: 0.75rem; }
header .row { --gap: 0.2rem; }
hgroup p { display: flex; align-items: center; gap: 0.5rem; }
.flashback { background: var(--foreground); color: var(--background); }

/* The panel stays in view while a long checklist scrolls past it. */
@media (width >= 70rem) and (height >= 42rem) {
  .board { position: sticky; top: 4.5rem; }
}

@media (width < 70rem) {
  .desk { grid-template-columns: minmax(0, 1fr); }
}

@media (width < 44rem) {
  header .row { --gap: 0; flex: 1; flex-wrap: nowrap; justify-content: space-between; }
  .segmented button { padding-inline: 0.5rem; font-size: 0.9rem; white-space: nowrap; }
}
