/* The grid of drills. */
.drills { display: grid; grid-template-columns: minmax(0, 1fr); gap: 0.75rem; max-width: 56rem; margin: 0.5rem auto 1rem; }
.drills > header { display: flex; align-items: center; justify-content: space-between; }
.drills > header button { min-height: 2.75rem; padding-inline: 1.1rem; }
.drills h2 { margin: 0; font-size: 1.9rem; outline: none; }
.drills > p { margin: 0; }

.kinds { display: grid; grid-template-columns: repeat(3, minmax(0, 1fr)); gap: 0.75rem; margin: 0.25rem 0 0; padding: 0; list-style: none; }
.kinds li { display: grid; margin: 0; }

.kinds button {
  position: relative;
  display: grid;
  grid-template-columns: 1fr auto;
  align-content: start;
  gap: 0.15rem 0.5rem;
  padding: 0.8rem 1rem;
  border-radius: 14px;
  background: var(--panel);
  text-align: start;
  white-space: normal;
}

.kinds button:hover { background: var(--line); }
.kinds svg { grid-column: 1 / -1; width: 100%; height: 5.5rem; }
.kinds b { grid-column: 1 / -1; }
.kinds .path { stroke-dasharray: 3 3; }
.kinds .level { color: var(--safety); font-weight: 700; }
.kinds .misses { color: var(--faint); }
.kinds .suggested { box-shadow: inset 0 0 0 2px var(--safety); }
.advice { position: absolute; top: 0; left: 0; padding: 0.1rem 0.6rem; border-radius: 14px 0 8px; color: var(--night); background: var(--safety); font-size: 0.8rem; font-weight: 700; }

@media (max-width: 700px) {
  .kinds { gap: 0.4rem; }
  .kinds button { grid-template-columns: minmax(0, 1fr); padding: 0.6rem; }
  .kinds svg { height: 3.5rem; }
}
