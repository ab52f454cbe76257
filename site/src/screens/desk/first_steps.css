ol { display: grid; grid-template-columns: repeat(auto-fit, minmax(min(100%, 17rem), 1fr)); gap: 1rem; margin: 0; padding: 0; }

li {
  display: flex;
  flex-direction: column;
  align-items: start;
  gap: 0.5rem;
  margin: 0;
  padding: 1.25rem;
  border: 2px solid var(--frame);
  background: var(--card);
  counter-increment: step;
}

li::before { content: counter(step); color: var(--primary-text); font: 700 2.5rem/1 var(--font-heading); }
li > :last-child { margin-top: auto; }
h2 { font-size: 1.35rem; }
.row { --gap: 0.4rem; }
