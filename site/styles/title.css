/* The first screen. */
.title {
  display: grid;
  grid-template-columns: minmax(20rem, 27rem) minmax(0, 1fr);
  gap: 2.5rem;
  align-items: center;
  max-width: 88rem;
  padding-inline: 2vw;
  min-height: calc(100dvh - var(--bar) - 3rem);
  margin-inline: auto;
}

.title section { display: grid; gap: 1.4rem; }
.title h2 { margin: 0; font-size: clamp(1.9rem, 3.4vw, 2.9rem); line-height: 1.08; }
.title em { display: block; color: var(--safety); font-style: normal; }
.title .row { gap: 1.25rem; }
.title button { min-height: 3.1rem; padding-inline: 1.75rem; font-size: 1.1rem; }
.title .hint { flex: 1 1 7rem; margin: 0; }
.lead { margin: 0; font-size: 1.1rem; line-height: 1.5; }
.steps { display: grid; gap: 0.6rem; margin: 0; padding-left: 1.25rem; color: var(--faint); font-size: 0.95rem; }
.steps li { margin: 0; }
.steps b { color: var(--ink); }

@media (max-width: 900px) and (orientation: portrait) {
  .title { grid-template-columns: minmax(0, 1fr); gap: 1rem; align-content: start; padding-inline: 0.5rem; }
  .title .picture { order: -1; }
  .title section { gap: 1rem; }
}
