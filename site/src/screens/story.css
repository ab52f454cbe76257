.scenes { margin: 0; padding: 0; list-style: none; }

/* Each scene is a stop on a line that runs down the page. */
.scene {
  position: relative;
  display: grid;
  grid-template-columns: 11.5rem minmax(0, 1fr);
  gap: 0.5rem 1rem;
  margin: 0 0 0 0.4rem;
  padding: 0 0 1.5rem 1.25rem;
  border-left: 2px solid var(--frame);
}

.scene::before {
  content: "";
  position: absolute;
  top: 0;
  left: calc(-0.45rem - 1px);
  width: 0.9rem;
  height: 0.9rem;
  border-radius: 50%;
  background: var(--primary-text);
}

.scene header { overflow-wrap: anywhere; }
.scene .rubric { margin-bottom: 0.2rem; }
h2 { font-size: 1.25rem; }
.scene .row { --gap: 0; margin-left: -0.5rem; }

.cards { display: grid; grid-template-columns: repeat(auto-fill, minmax(9.5rem, 1fr)); gap: 0.5rem; min-height: 6rem; }
.cards > :global(li) { position: relative; align-items: start; padding: 0.4rem; }

/* The handle sits in the corner of the card, beside what happens in the panel. */
.cards > :global(li > button) { position: absolute; right: 0; bottom: 0; margin: 0; }
.events { display: grid; align-content: start; gap: 0.25rem; min-height: 1.3rem; padding-right: 1.1rem; }

.card-body { display: grid; flex: 1; gap: 0.3rem; min-width: 0; }
.card-body small { font-size: 0.78rem; line-height: 1.2; overflow-wrap: anywhere; }

@media (width < 44rem) {
  .scene { grid-template-columns: minmax(0, 1fr); }
}
