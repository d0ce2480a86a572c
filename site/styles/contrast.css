/* A high-contrast theme replaces the page's colors, and drops its backgrounds and shadows. */
@media (forced-colors: active) {
  /* The drawings keep their own colors, so they keep the dark ground that those are made for. */
  .picture, .protractor svg, .level-chart, .kinds svg { border-radius: 4px; background: var(--night); }

  /* The theme leaves a pressed button's colors to the page. */
  .page button[aria-pressed="true"] { color: HighlightText; background: Highlight; }
  .page button[aria-pressed="true"] * { color: inherit; }

  .fuse, .meter, .lamps li { outline: 1px solid CanvasText; outline-offset: -1px; }
  .page :is(.fuse, .meter, .endings li) span, .lamps .spotted { background: CanvasText; }
  .lamps .current { outline-width: 3px; outline-offset: -3px; }

  .lamps .missed {
    forced-color-adjust: none;
    background: linear-gradient(to top left, Canvas 40%, CanvasText 40% 60%, Canvas 60%);
    box-shadow: none;
  }
}
