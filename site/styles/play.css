/* The screen on which a scene is played. */

/* There's no time to scroll, so the floor fits under the countdown however low the window is. */
.play .picture { max-height: min(var(--tallest), 100dvh - var(--bar) - 3rem); touch-action: manipulation; }

/* The browser would otherwise scroll the page to keep a moving shelf's letter still. */
.play .picture { overflow-anchor: none; }

.play .shelf, .reach { cursor: pointer; }
.reach { fill: transparent; }
.wake { pointer-events: none; transition: opacity 0.7s; }
.braking .wake { opacity: 0; }
.ring { fill: var(--paint); fill-opacity: 0.18; stroke: white; stroke-width: 6; pointer-events: none; }

/* With large text this takes two lines, in the same height. */
.countdown { display: flex; flex-wrap: wrap; place-content: center end; align-items: center; gap: 0 1rem; height: 3rem; padding-inline: 0.5rem; color: var(--faint); line-height: 1.2; white-space: nowrap; }
.countdown b { display: inline-block; min-width: 3.1rem; color: var(--ink); font-size: 1.2rem; }
.fuse { flex: 1 1 40px; height: 10px; border-radius: 5px; background: var(--line); overflow: hidden; }
.fuse span { display: block; height: 100%; background: var(--safety); transition: background 0.3s; }
.urgent .fuse span { background: var(--bad); }

.announcement { position: absolute; inset: 3rem 0 0; display: grid; place-content: center; margin: 0; text-align: center; }
.announcement strong { font-size: clamp(2.5rem, 7vw, 4.5rem); line-height: 1.1; }
.announcement span { color: var(--faint); font-size: 1.15rem; }
.announcement b { color: var(--safety); font-size: 1.5rem; }

/* With large text, some prompts take two lines. An unseen copy of the longest keeps the keys still. */
.prompt { display: grid; }
.prompt::before { content: attr(data-longest); visibility: hidden; }
.prompt::before, .prompt span { grid-area: 1 / 1; }

.keypad { display: grid; grid-template-columns: repeat(5, 1fr); gap: 0.5rem; }

.keypad button {
  height: 3rem;
  border-radius: 8px;
  color: var(--night);
  background: var(--paint);
  font-size: 1.25rem;
  font-weight: 800;
  text-align: center;

  /* Once a thumb has begun a scroll or a zoom, the browser reports no other finger's press. */
  touch-action: none;
}

.keypad button:disabled { opacity: 0.35; }
.keypad button[aria-pressed="true"] { opacity: 1; box-shadow: 0 0 0 3px var(--panel), 0 0 0 6px white; }

@media (max-width: 900px) and (orientation: portrait) {
  .keypad { display: flex; gap: min(0.3rem, 1.5vw); }
  .keypad button { flex: 1; min-width: 0; padding: 0; }
}
