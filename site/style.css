@import "stet/look";

@palette { color: #0e7386 }

:root {
  --loss: light-dark(#cf2f3f, #ff8a8f);
  --soon: light-dark(#d98a0b, #f2b84b);
  --gain: light-dark(#1c8a5b, #5fd0a0);
}

/* Numbers and prefixes are set in even columns, so that their digits line up from row to row. */
.digits {
  font-family: ui-monospace, "SF Mono", Menlo, Consolas, "DejaVu Sans Mono", monospace;
  font-size: 0.95em;
  white-space: nowrap;
}

.digits mark {
  padding: 0.1em 0;
  border-radius: 0.2em 0.2em 0 0;
  background: color-mix(in srgb, var(--mark, var(--primary-text)) 16%, transparent);
  box-shadow: 0 2px var(--mark, var(--primary-text));
  color: inherit;
  font-weight: 700;
}

/* A table whose cells have a second, fainter line. */
.two-line td small { display: block; color: var(--muted-foreground); font-weight: 400; }
.two-line td { font-variant-numeric: tabular-nums; }
.two-line td b { font-weight: 600; }

/* A row of fields that choose what a screen shows. */
.controls { display: flex; flex-wrap: wrap; gap: 0.75rem; align-items: end; }
.controls > * { max-width: 100%; }
.controls .segmented { overflow-x: auto; }

/* A card with a title, and perhaps a link or a button across from it. */
.panel { min-width: 0; }
.panel > header { display: flex; flex-wrap: wrap; gap: 0.25rem 1rem; align-items: center; justify-content: space-between; margin-bottom: 0.625rem; }
.panel > header h2 { margin: 0; font-size: 1rem; }

/* A wide panel and a narrow one, side by side where there's room. */
.two-panels { display: grid; grid-template-columns: minmax(0, 2fr) minmax(0, 1fr); gap: 1rem; align-items: start; }

@media (width < 60rem) {
  .two-panels { grid-template-columns: minmax(0, 1fr); }
}

/* Fields that share a row in a form. */
.fields { display: grid; grid-template-columns: repeat(auto-fit, minmax(9rem, 1fr)); gap: 0.75rem; align-items: start; }
.fields input { width: 100%; }

dialog.roomy { width: min(38rem, 100vw - 1.5rem); max-width: none; margin-top: 6vh; max-height: 90vh; }

/* A tablet has the wide layout without its room, so the name goes and long cells wrap. */
@media (48rem <= width < 66rem) {
  .brand span { display: none; }
  .two-line :is(th, td) { padding-inline: 0.375rem; white-space: normal; }
}
