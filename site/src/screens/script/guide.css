dl { display: grid; grid-template-columns: auto minmax(0, 1fr); gap: 0.3rem 1rem; margin: 0 0 0.6rem; font-size: 0.9rem; }
dt, dd { margin: 0; }
code { padding: 0; background: none; }

@media (width < 36rem) {
  dl { grid-template-columns: minmax(0, 1fr); gap: 0; }
  dd { margin-bottom: 0.5rem; }
}
