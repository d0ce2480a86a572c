/* The grid of drills, and the parts of a drill's last screen that a shift's doesn't have. */
.drills { display: grid; grid-template-columns: minmax(0, 1fr); gap: 0.75rem; max-width: 56rem; margin: 0.5rem auto 1rem; container-type: inline-size; }
.drills > header { display: flex; align-items: center; justify-content: space-between; }
.drills > header button { min-height: 2.75rem; padding-inline: 1.1rem; }
.drills h2 { margin: 0; font-size: 1.9rem; outline: none; }
.drills > p { margin: 0; }

.kinds { display: grid; grid-template-columns: repeat(3, minmax(0, 1fr)); gap: 0.75rem; margin: 0.25rem 0 0; padding: 0; list-style: none; }
.kinds li { display: grid; margin: 0; }

.kinds button {
  position: relative;
  display: grid;
  grid-template-columns: 1fr auto;
  align-content: start;
  gap: 0.15rem 0.5rem;
  padding: 0.8rem 1rem;
  border-radius: 14px;
  background: var(--panel);
  text-align: start;
  white-space: normal;
}

.kinds button:hover { background: var(--line); }
.kinds svg { grid-column: 1 / -1; width: 100%; height: 5.5rem; }
.kinds b { grid-column: 1 / -1; }
.kinds .path { stroke-dasharray: 3 3; }
.kinds .level { color: var(--safety); font-weight: 700; }
.kinds .misses { color: var(--faint); }
.kinds .suggested { box-shadow: inset 0 0 0 2px var(--safety); }
.advice { position: absolute; top: 0; left: 0; padding: 0.1rem 0.6rem; border-radius: 14px 0 8px; color: var(--night); background: var(--safety); font-size: 0.8rem; font-weight: 700; }

.progress { display: grid; grid-template-columns: minmax(0, 4fr) minmax(0, 3fr); gap: 1.25rem; }
.progress .panel { grid-template-rows: auto 1fr auto; }

.level-chart { width: 100%; max-height: 16rem; }
.level-chart polyline { fill: none; }
.level-chart .rung { stroke: var(--line); }
.level-chart .line { stroke: var(--safety); stroke-width: 2; }
.level-chart .last { fill: var(--safety); }
.level-chart text { fill: var(--ink); font-size: 18px; font-weight: 700; text-anchor: middle; dominant-baseline: central; }
.level-chart .column { fill: var(--faint); font-size: 16px; font-weight: 400; }

.endings { display: grid; grid-template-columns: repeat(10, minmax(0, 1fr)); align-items: end; gap: 0.35rem; margin: 0; padding: 0; border-bottom: 1px solid var(--line); list-style: none; }
.endings li { display: grid; margin: 0; text-align: center; }
.endings span { border-radius: 4px 4px 0 0; background: var(--faint); }
.endings li:last-child span { background: var(--safety); }

@media (max-width: 700px) {
  .progress { grid-template-columns: minmax(0, 1fr); }
  .kinds { gap: 0.4rem; }
  .kinds button { grid-template-columns: minmax(0, 1fr); padding: 0.6rem; }
  .kinds svg { height: 3.5rem; }
  .advice { position: static; padding-inline: 0; border-radius: 6px; text-align: center; }
}

/* With large text on a phone, three names don't fit side by side. */
@container (width < 18rem) {
  .kinds { grid-template-columns: minmax(0, 1fr); }
}
