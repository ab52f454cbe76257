.stage {
  display: grid;
  grid-template: "before panel after" / minmax(0, 1fr) minmax(0, 1.36fr) minmax(0, 1fr);
  align-items: center;
}

/* The caption hangs below, so that the threads meet the middle of the picture. */
figure { grid-area: panel; display: grid; grid-template-rows: 1fr auto 1fr; height: 100%; margin: 0; }
figure > :global(.frame) { grid-row: 2; border-width: 3px; box-shadow: 0 6px 20px rgb(0 0 0 / 0.18); }
figcaption { grid-row: 3; }
.caption { padding: 0.5rem 0.5rem 0.1rem; font: italic 1.05rem/1.25 var(--font-heading); text-align: center; overflow-wrap: anywhere; }

.side { display: grid; grid-template-rows: 1.5rem auto 1.5rem; }
.before { grid-area: before; grid-template-columns: minmax(0, 1fr) 2.2rem; grid-template-areas: "title ." "list threads" ". ."; }
.after { grid-area: after; grid-template-columns: 2.2rem minmax(0, 1fr); grid-template-areas: ". title" "threads list" ". ."; }
h2 { grid-area: title; }
.before h2 { text-align: right; }

ul { grid-area: list; display: grid; grid-auto-rows: 1fr; margin: 0; padding: 0; list-style: none; }
li { display: flex; align-items: center; gap: 0.55rem; margin: 0; padding-block: 0.3rem; line-height: 1.2; }
.before li { flex-direction: row-reverse; text-align: right; }
li > :global(a), .blank { flex: none; width: clamp(5.6rem, 44%, 9rem); }
li > :global(a) { outline: 3px solid var(--thread); }
li > div { display: grid; gap: 0.15rem; min-width: 0; overflow-wrap: anywhere; }
strong { color: var(--thread); font-size: 0.92rem; }
small { color: var(--muted-foreground); font-size: 0.78rem; }
.blank { aspect-ratio: 4 / 3; border: 2px dashed var(--thread); opacity: 0.35; }

svg { grid-area: threads; width: 100%; height: 0; min-height: 100%; }
.after svg { scale: -1 1; }
path { fill: none; stroke: var(--thread); stroke-width: 3; vector-effect: non-scaling-stroke; }

@media (width < 44rem) {
  .stage { grid-template: "panel panel" "before after" / 1fr 1fr; align-items: start; gap: 1rem; }
  figure { grid-template-rows: 0 auto auto; }
  .side { display: block; }
  .before h2 { text-align: left; }
  .before li { flex-direction: row; text-align: left; }
  li > :global(a), .blank { width: 4.4rem; }
  svg { display: none; }
}
