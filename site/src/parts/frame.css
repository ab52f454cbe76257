.frame {
  position: relative;
  display: block;
  container-type: inline-size;
  overflow: hidden;
  border: 2px solid var(--frame);
  background: #1b1a1f;
}

.frame :global(.art) { aspect-ratio: 4 / 3; object-fit: contain; }
.flashback :global(svg.art) { clip-path: inset(3.5cqw round 2.5cqw); }

/* A scan shrinks inside the surround, so that none of it is hidden. */
.flashback :global(img.art) { border: 3.5cqw solid #1b1a1f; }

.balloon {
  position: absolute;
  top: 2cqw;
  left: 2cqw;
  max-width: 26cqw;
  max-height: 40cqw;
  padding: 2cqw 2.6cqw;
  overflow: hidden;
  border: 1.5px solid #1b1a1f;
  border-radius: 8cqw 8cqw 0.5cqw 8cqw;
  background: #fffefb;
  color: #1b1a1f;
  font: 700 3cqw/1.15 var(--font-sans);
  text-align: center;
  text-transform: uppercase;
}

@container (width < 12rem) {
  .balloon { display: none; }
}

.flag {
  position: absolute;
  top: 0;
  right: 0;
  display: grid;
  padding: 3px;
  background: #c8321e;
  color: white;
  font-size: clamp(0.7rem, 6cqw, 1.1rem);
}

.thumbnail { position: relative; display: block; transition: translate 120ms, box-shadow 120ms; }
.thumbnail:hover { translate: -2px -2px; box-shadow: 3px 3px 0 var(--primary-text); }

.place {
  position: absolute;
  right: 0;
  bottom: 0;
  padding: 0 0.3rem;
  background: #1b1a1f;
  color: white;
  font: 700 0.7rem/1.5 var(--font-sans);
}

.star {
  position: absolute;
  top: 0;
  left: 0;
  display: grid;
  padding: 3px;
  background: #1b1a1f;
  color: var(--gold);
  font-size: 0.7rem;
}

.star :global(svg) { fill: var(--gold); }
