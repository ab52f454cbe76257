.braid { display: grid; grid-template-columns: minmax(0, 1fr); gap: 0.2rem; }
header { display: flex; flex-wrap: wrap; align-items: baseline; justify-content: space-between; gap: 0 1rem; }
small { color: var(--muted-foreground); font-size: 0.75rem; }
.rubric { margin: 0; }
svg { width: 100%; height: clamp(5rem, 13vh, 10rem); }

g { fill: var(--frame); cursor: pointer; }
g.pencil { fill: #5aa2d8; }
path { fill: var(--foreground); opacity: 0.08; transition: opacity 150ms; }
.flashback path { opacity: 0.25; }
g:hover path { opacity: 0.55; }
g.picked, .picked path { fill: var(--thread, var(--primary-text)); }
g.picked path { opacity: 0.75; }

ol { display: flex; margin: 0; padding: 0; overflow: hidden; list-style: none; }
li { flex-basis: 0; min-width: 0; margin: 0; color: var(--muted-foreground); font-size: 0.75rem; }

li span {
  display: block;
  margin-left: 0.2rem;
  padding-left: 0.25rem;
  overflow: hidden;
  border-left: 1px solid currentColor;
  text-overflow: ellipsis;
  white-space: nowrap;
}
