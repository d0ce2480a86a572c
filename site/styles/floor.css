/* The floor and the shelves. Lengths here are in centimeters, apart from the letters'. */
.joint { fill: none; stroke: #0d131c; stroke-opacity: 0.45; stroke-width: 3; }
.marker { stroke: #9fb4cc; stroke-opacity: 0.16; stroke-width: 2.5; }
.stripe { fill: var(--safety); transition: fill 0.2s; }
.curb { opacity: 0.55; }
.braking .stripe { fill: var(--bad); }

.outline { fill: var(--paint); }
.lamp { fill: white; }
.crate { fill: #9a6a3c; stroke: #3c2814; stroke-width: 2; }
.crate.pale { fill: #c2925c; }

.letter {
  fill: var(--night);
  font-size: 26px;
  font-weight: 800;
  text-anchor: middle;
  dominant-baseline: central;
  pointer-events: none;
}
