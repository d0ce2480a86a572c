/* The screen at the end of a shift. */
.summary { display: grid; grid-template-columns: minmax(0, 1fr); gap: 1.25rem; max-width: 70rem; margin: 0.5rem auto 2rem; }
.summary > header { display: flex; flex-wrap: wrap; align-items: center; gap: 1rem 2.5rem; }
.summary hgroup p { margin: 0; color: var(--faint); font-size: 1rem; }
.summary h2 { margin: 0; color: var(--safety); font-size: 2.75rem; line-height: 1.1; outline: none; }
.summary h3 { margin: 0; font-size: 1.25rem; }
.summary > header .row { margin-left: auto; }
.summary > header button { min-height: 2.75rem; padding-inline: 1.1rem; }
.summary .panel { grid-template-columns: minmax(0, 1fr); container-type: inline-size; }

.summary .panel > header { display: flex; flex-wrap: wrap; align-items: center; justify-content: space-between; gap: 0.5rem; }

.figures { display: flex; flex-wrap: wrap; gap: 0.5rem 2rem; margin: 0; }
.figures div { flex: 1 1 min-content; max-width: max-content; }
.figures dt { color: var(--faint); font-weight: 400; }
.figures dd { margin: 0; font-size: 1.5rem; font-weight: 700; white-space: nowrap; }

.blind-spots { display: grid; grid-template-columns: minmax(0, 4fr) minmax(0, 3fr); gap: 1rem 2rem; align-items: center; }
.bands h4 { margin: 0 0 0.6rem; font-size: 1.1rem; }
.bands ul { display: grid; gap: 0.5rem; margin: 0; padding: 0; list-style: none; }
.bands ul + h4 { margin-top: 1.5rem; }
.bands li { display: grid; grid-template-columns: 7rem 1fr 6.8rem; gap: 0 0.6rem; align-items: center; margin: 0; }
.bands small { color: var(--faint); }
.bands .details { grid-column: span 2; }
.count { text-align: end; white-space: nowrap; }
.worst b, .worst .count { color: var(--bad); }
.meter { height: 8px; border-radius: 4px; background: var(--line); overflow: hidden; }
.meter span { display: block; height: 100%; background: var(--faint); }
.worst .meter span { background: var(--bad); }

.marks { grid-column: 1 / -1; margin: 0; color: var(--faint); }
.marks ol { columns: 21rem; margin: 0.5rem 0 0; padding: 0; list-style: none; }
.marks li { margin: 0; }

.summary table { --row-background: var(--panel); white-space: nowrap; }
.summary table :is(td, th):nth-child(2) { padding-inline: 1rem 0; }
.summary table .link { white-space: nowrap; }
.good { color: var(--good); }
.bad { color: var(--bad); }

.protractor { margin: 0; }
.protractor > svg { display: block; width: 100%; }
.protractor text { fill: var(--faint); font-size: 15px; text-anchor: middle; dominant-baseline: central; }
.protractor figcaption { display: flex; flex-wrap: wrap; justify-content: center; gap: 0.25rem 1.25rem; color: var(--faint); }
.protractor figcaption span { display: flex; align-items: center; gap: 0.35rem; }
.protractor figcaption svg { width: 1.1rem; }
.sector { fill: #222f40; }
.heat { fill: #8c3038; }
.sector, .heat { stroke: var(--panel); stroke-width: 3; }
.arrows { fill: none; stroke: var(--faint); stroke-width: 2; stroke-linecap: round; stroke-linejoin: round; }
.symbol { stroke: var(--panel); stroke-width: 1.5; }
.symbol.dot { fill: var(--good); }
.symbol.cross { stroke: white; stroke-width: 4; stroke-linecap: round; }
.symbol.triangle { fill: var(--safety); }

@media (max-width: 900px) {
  .summary table :is(td, th) { padding-inline: 0.25rem 0; }
  .summary table :is(td, th):nth-child(2) { padding-inline: 0.6rem 0; white-space: normal; text-wrap: balance; }
}

@media (max-width: 800px) {
  .summary > header .row { margin-left: 0; }
  .blind-spots { grid-template-columns: minmax(0, 1fr); gap: 1.25rem; }
  .protractor text { font-size: 22px; }
}

/* These are for large text on a phone. */
@container (width < 16.5rem) {
  .bands li { grid-template-columns: auto 1fr; }
  .bands .meter { grid-area: 2 / span 2; margin-block: 0.2rem; }
  .bands .details { grid-column: auto; text-align: end; }
}

@container (width < 18rem) {
  .summary :has(> table) { padding-inline: 0.25rem; }
  .summary table :is(td, th):first-child { padding-left: 0; }
  .summary table :is(td, th, .link) { white-space: normal; }
  .summary table :is(td, th):nth-child(2) { padding-left: 0.25rem; }
  .summary .table-sort { flex-direction: column; gap: 0; height: auto; margin: 0; padding-inline: 0; white-space: normal; }
}
