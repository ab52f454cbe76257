/* The sketches stay on white paper in the dark too. Shapes inherit their colors from here. */
.art {
  --ink: #1b1a1f;
  --solid: #1b1a1f;
  --tone: #b9b7b4;
  --wash: #e9e7e2;
  --paper: #fffefb;
  --mark: #d8341f;
  display: block;
  width: 100%;
  background: var(--paper);
  fill: var(--paper);
  stroke: var(--ink);
  stroke-width: 1.5;
  stroke-linecap: round;
  stroke-linejoin: round;
}

.art .solid { fill: var(--solid); }
.art .tone { fill: var(--tone); }
.art .wash { fill: var(--wash); }
.art .shine { fill: var(--paper); stroke: none; }
.art .line { fill: none; }
.art .fine { fill: none; stroke-width: 0.7; }
.art .backdrop { stroke-width: 1.1; }

.art .mark { stroke: var(--mark); stroke-width: 1.3; }
.art .mark .filled { fill: var(--mark); stroke: var(--paper); stroke-width: 0.8; }
.art .mark .bold { fill: none; stroke-width: 2.4; }

.art .speed { fill: var(--ink); stroke: none; }
.art .night { fill: var(--ink); stroke: none; opacity: 0.38; }

.art.pencil {
  --ink: #3583c0;
  --solid: #8ec1e6;
  --tone: #d3e8f7;
  --wash: #eef6fc;
}
