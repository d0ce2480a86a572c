/* The colors, and the frame that every screen shares. */
:root {
  --night: #0d131c;
  --panel: #161f2b;
  --line: #2b394b;
  --ink: #eef3f9;
  --faint: #9aabc0;
  --safety: #ffc531;
  --good: #5fe0a0;
  --bad: #ff6b6b;
  --cool: #9fc4ff;
  --radius: 10px;
  --bar: 4rem;
  background: var(--night);
}

body { background: var(--night); }

.paint-0 { --paint: #5cc8ff; }
.paint-1 { --paint: #ffd45e; }
.paint-2 { --paint: #7be08f; }
.paint-3 { --paint: #cfa0ff; }
.paint-4 { --paint: #ff9f5e; }
.paint-5 { --paint: #45e3d2; }
.paint-6 { --paint: #ff9ccb; }
.paint-7 { --paint: #c8e356; }
.paint-8 { --paint: #93a7ff; }
.paint-9 { --paint: #ece6d6; }

.page {
  max-width: 100rem;
  min-height: 100dvh;
  margin-inline: auto;
  padding-inline: 1.25rem;
  color: var(--ink);
  background: var(--night);
  font-variant-numeric: tabular-nums;
  outline: none;
}

.page > header { display: flex; align-items: center; gap: 1.25rem; min-height: var(--bar); }
.page > header h1 { margin: 0 auto 0 0; font-size: 1.1rem; }
.page > main { padding: 0 0 1rem; }
.page button.primary { color: var(--night); background: var(--safety); font-weight: 700; }

/* The look's grays are neutral, and these suit the floor's blue. */
.page button:not(.primary, .plain, .link, [role="tab"], table *) { background: var(--line); }

.notices { padding-bottom: 0.5rem; }
.notices > * { display: flex; align-items: center; justify-content: space-between; gap: 0.75rem; padding: 0.4rem 0.4rem 0.4rem 0.8rem; border: 1px solid var(--bad); border-radius: var(--radius); }

.score { margin: 0; color: var(--faint); white-space: nowrap; }
.score b { color: var(--ink); font-size: 1.25rem; }

.so-far { display: grid; grid-template-columns: minmax(0, 1fr); gap: 0.2rem; }
.drilling { margin: 0; font-size: 0.9rem; line-height: 1.1; }
.drilling b { color: var(--safety); white-space: nowrap; }

.lamps { display: flex; gap: 5px; margin: 0; padding: 0; list-style: none; }
.lamps li { width: 20px; height: 10px; margin: 0; border-radius: 3px; background: var(--line); }
.lamps .current { background: var(--ink); }
.lamps .spotted { background: var(--good); }
.lamps .missed { background: none; box-shadow: inset 0 0 0 2px var(--bad); }

/* A picture with a panel beside it. The picture is as large as the window allows. */
.screen { display: grid; grid-template-columns: minmax(0, 1fr) 21.5rem; gap: 1.25rem; align-items: start; }
.stage { position: relative; }

.picture {
  --tallest: max(100dvh - var(--bar) - 4rem, 16rem);
  display: block;
  width: 100%;
  max-height: var(--tallest);
  user-select: none;
  -webkit-user-select: none;
  -webkit-tap-highlight-color: transparent;
}

.panel { display: grid; gap: 0.9rem; padding: 1.1rem; border-radius: 14px; background: var(--panel); }
.panel h2 { margin: 0; font-size: 1.35rem; }
.panel p { margin: 0; }
.hint { color: var(--faint); font-size: 0.875rem; }

@media (max-width: 900px) and (orientation: portrait) {
  .screen { grid-template-columns: minmax(0, 1fr); gap: 0.6rem; }
  .screen .picture { --tallest: max(100dvh - 16rem, 22rem); }
  .screen .panel { gap: 0.6rem; padding-block: 0.7rem; }
}

@media (max-width: 900px) and (orientation: landscape) {
  :root { --bar: 2.75rem; }
  .screen { grid-template-columns: minmax(0, 1fr) 17rem; }
}

@media (max-width: 700px) {
  :root { --bar: 3rem; }
  .page { padding-inline: 0.6rem; }
  .page > header { gap: 0.75rem; }
  .panel { padding-inline: min(1.1rem, 5.5vw); }
  .page > header:has(.lamps) h1 { position: absolute; clip-path: inset(50%); }
  .so-far { flex: 1; min-width: 4.5rem; }
  .so-far + .score { text-align: end; white-space: normal; }
  .drilling { font-size: 0.85rem; }
  .lamps { gap: 4px; }
  .lamps li { width: 16px; }
}
