@import "stet/look";
@import "./src/art/art.css";

@palette { color: #c8321e; gray: warm; buttons: ink }

:root {
  --radius: 4px;
  --font-size: 15px;
  --font-heading: "Hiragino Mincho ProN", "Yu Mincho", "Iowan Old Style", Georgia, "Liberation Serif", serif;
  --desk: light-dark(#f5f1e8, #171513);
  --highlighter: light-dark(#fdf1cf, #3b3015);
  --frame: light-dark(#1b1a1f, #8b857c);
  --gold: #f5b82e;
}

body { background: var(--desk); }
h1, h2, h3, h4, p { margin-block: 0; }
hgroup { display: grid; gap: 0.35rem; }

.screen {
  display: grid;
  grid-template-columns: minmax(0, 1fr);
  align-content: start;
  gap: 1.5rem;
  width: min(100%, 80rem);
  margin-inline: auto;
  padding: 1.5rem clamp(1rem, 3vw, 2rem) 4rem;
}

.screen > header { display: flex; flex-wrap: wrap; align-items: end; justify-content: space-between; gap: 1rem; }
.screen h1 { font-size: 2rem; }
h2, h3 { font-family: var(--font-heading); }

/* A small heading in capitals, over a group. */
.rubric {
  margin: 0 0 0.5rem;
  color: var(--muted-foreground);
  font: 700 0.72rem/1.3 var(--font-sans);
  letter-spacing: 0.09em;
  text-transform: uppercase;
}

.shell > header { padding-inline: clamp(1rem, 3vw, 2rem); }

/* An element that stands for a thing is given its hue. */
[style*="--hue"] { --thread: light-dark(oklch(0.5 0.14 var(--hue)), oklch(0.76 0.12 var(--hue))); }
