.brand { font: 700 1.15rem var(--font-heading); white-space: nowrap; }
.brand img { width: 1.6rem; height: 1.6rem; }
.tools { --gap: 0.1rem; flex-wrap: nowrap; }
nav .badge { padding-inline: 0.45rem; border-radius: 1rem; background: #c8321e; color: white; }

@media (width < 62rem) {
  .brand { max-width: 8.5rem; font-size: 0.95rem; line-height: 1.05; white-space: normal; }
}

/* On a tablet, the screens' names only fit in the bar without their icons. */
@media (48rem < width < 68rem) {
  nav :global(svg) { display: none; }
  nav a { padding-inline: 0.4rem; }
}
