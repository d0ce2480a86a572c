/* The paths, stretched upward through time. The pair that's in focus is lit, and so are the answer's tubes. */
.tower { overflow: visible; }
.tower polyline { fill: none; stroke-linecap: round; }

.course { opacity: 0.6; transition: opacity 0.3s; }
.course.lit { opacity: 1; }
.path { stroke: var(--paint); stroke-width: 2; stroke-dasharray: 2 7; }
.wall { fill: var(--paint); fill-opacity: 0.07; transition: fill-opacity 0.3s; }
.lit .wall { fill-opacity: 0.2; stroke: var(--paint); stroke-opacity: 0.55; stroke-linejoin: round; }
.foot { fill: var(--paint); fill-opacity: 0.3; }
.spine { stroke: var(--paint); stroke-width: 2; }

.moment { fill: #9fc4ff; fill-opacity: 0.045; stroke: #9fc4ff; stroke-opacity: 0.45; vector-effect: non-scaling-stroke; }
.tower .shelf:not(.lit) { opacity: 0.6; }
.flag { fill: var(--paint); }
.flag:not(.lit) circle { fill: color-mix(in srgb, var(--paint) 65%, var(--night)); }
.flag .letter { font-size: 21px; }
.flag.upright .letter { font-size: 30px; }
.stem { fill: var(--paint); }
.stem polyline { stroke: var(--paint); stroke-width: 4; }

.ruler polyline { stroke: #9fb4cc; stroke-opacity: 0.3; }
.ruler text { fill: var(--faint); font-size: 18px; dominant-baseline: central; }

.mark { --tone: #c4d2e4; }
.mark.lit { --tone: white; }
.mark.collision { --tone: var(--bad); }
.gap { stroke: var(--tone); stroke-width: 3; opacity: 0.6; }
.lit .gap { stroke-width: 5; opacity: 1; }
.leader { stroke: var(--tone); stroke-opacity: 0.25; }
.lit .leader { stroke-opacity: 0.8; }
.plumb { stroke: var(--tone); stroke-dasharray: 3 6; opacity: 0; }
.lit .plumb { opacity: 0.6; }
.core { fill: var(--bad); stroke: white; stroke-width: 2; }
.burst { fill: var(--bad); fill-opacity: 0.2; stroke: var(--bad); stroke-width: 2; }
.tag rect { fill: var(--night); fill-opacity: 0.85; stroke: var(--tone); stroke-opacity: 0.5; }
.tag text { fill: var(--tone); font-size: 20px; font-weight: 700; text-anchor: middle; dominant-baseline: central; }
.tag.lit rect { fill: var(--tone); fill-opacity: 1; }
.tag.lit text { fill: var(--night); }

@media (prefers-reduced-motion: no-preference) {
  .burst { transform-box: fill-box; transform-origin: center; animation: throb 1s ease-in-out infinite alternate; }
}

@keyframes throb { to { scale: 1.3; opacity: 0.5; } }

@media (max-width: 700px) {
  .tag text, .ruler text { font-size: 25px; }
  .flag .letter { font-size: 26px; }

  /* There's only room to tag the collision and the pair in focus. The list has the rest. */
  .tag:not(.lit, .collision), .mark:not(.lit, .collision) .leader { display: none; }
}
