/* The replay's controls and its panel. */
.controls { position: relative; z-index: 1; display: flex; flex-wrap: wrap; justify-content: end; align-items: center; gap: 0 0.6rem; padding-inline: 0.5rem; }
.controls input { flex: 1; min-width: 0; accent-color: var(--safety); }
.clock { min-width: 3.3rem; font-size: 1.1rem; line-height: 3rem; white-space: nowrap; }
.stretch { min-width: 5.2rem; }
.turns { display: flex; gap: 0.6rem; }

/* With large text, the last button goes to a second line before the slider gets too short to wind. */
@media (min-width: 360px) {
  .controls input { min-width: 100px; }
}

/* The bar has no room for these here, so they go in the sky above the stretched floor. */
@media (max-width: 800px) {
  .turns { position: absolute; top: 3rem; left: 0.5rem; }
  .turns:has(:disabled) { visibility: hidden; }
}

/* A finger that moves sideways turns the floor, and one that moves up or down still scrolls. */
.turnable { cursor: grab; touch-action: pan-y; }
.turnable:active { cursor: grabbing; }

.verdict { display: grid; gap: 0.25rem; }
.verdict h2 { color: var(--bad); }
.verdict.spotted h2 { color: var(--good); }
.panel > button { min-height: 2.75rem; font-size: 1rem; }

.findings { display: grid; gap: 2px; margin: 0 -0.5rem; padding: 0; list-style: none; }
.findings li { margin: 0; }

.findings button {
  display: grid;
  grid-template-columns: auto 1fr auto;
  gap: 0 0.7rem;
  align-items: center;
  width: 100%;
  padding: 0.4rem 0.5rem;
  border-radius: 10px;
  text-align: start;
}

.findings button:hover { background: #1d2939; }
.findings button[aria-pressed="true"] { background: var(--line); }
.findings small { grid-column: 2 / 4; align-self: start; color: var(--faint); }
.names, .by { align-self: end; }
.by { font-weight: 700; }
.collision .by { color: var(--bad); }
.yours, .look-alike { margin-left: 0.25rem; font-size: 0.8rem; white-space: nowrap; }
.yours { color: var(--safety); }
.look-alike { color: var(--cool); }

.close-up { grid-row: span 2; width: 3.25rem; height: 3.25rem; border-radius: 8px; background: var(--night); }
.close-up.upright { rotate: 90deg; }
.close-up polygon { fill: var(--paint); fill-opacity: 0.85; }
.close-up polyline { stroke: white; stroke-width: 2; vector-effect: non-scaling-stroke; }

/* The panel is below the picture here, so the way on is kept in reach. */
@media (max-width: 900px) and (orientation: portrait) {
  .replay { padding-bottom: 3.25rem; }

  /* This leaves room for the two bars, the longest verdict, the answer's row and that button. */
  .replay .picture { --tallest: max(100dvh - 22rem, 22rem); }

  html:has(.replay) { scroll-padding-bottom: 4.5rem; }
  .replay .panel > button { position: fixed; z-index: 1; inset: auto 0.6rem 0.5rem; box-shadow: 0 0 1rem 0.5rem var(--night); }
}
