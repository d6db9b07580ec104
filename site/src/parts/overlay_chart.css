.scroller { overflow-x: auto; }

.overlay {
  --names: 9.5rem;
  --track: repeat(var(--columns), minmax(4.5rem, 1fr));
  display: grid;
  grid-template-columns: var(--names) minmax(calc(var(--columns) * 4.5rem), 1fr);
  row-gap: 0.25rem;
  min-width: min-content;
  padding-top: 1.25rem;
}

.overlay, .legend {
  --cost: light-dark(#b4c6cc, #48606a);
  --margin: color-mix(in srgb, var(--gain) 30%, transparent);
  --chart-height: 14rem;
}

.axis { position: sticky; left: 0; z-index: 1; background: var(--background); box-shadow: 0 -1.25rem var(--background); color: var(--muted-foreground); font-size: 0.75rem; }
.axis div { position: relative; height: var(--chart-height); }
.axis span { position: absolute; right: 0.75rem; translate: 0 50%; }

.plot {
  display: grid;
  grid-template-columns: var(--track);
  background: linear-gradient(var(--border) 1px, transparent 1px) top / 100% calc(var(--chart-height) / var(--decades));
}

.column { display: block; min-width: 0; padding: 0; border-radius: 0.375rem; cursor: pointer; }
.column:hover { background: color-mix(in srgb, var(--foreground) 4%, transparent); }
.column[aria-pressed="true"] { background: color-mix(in srgb, var(--primary-text) 11%, transparent); }
.column:focus-visible { outline-offset: -2px; }

.bars { position: relative; display: block; height: var(--chart-height); }
.bars > span { position: absolute; inset-inline: 18%; }
.cost { bottom: 0; background: var(--cost); }
.gap { background: var(--margin); }
.losing .gap { min-height: 4px; border-radius: 3px 3px 0 0; background: var(--loss); }
.bars > .sell { inset-inline: 0; height: 3px; translate: 0 50%; background: var(--primary-text); }
.bars > .margin { inset-inline: 0; padding-bottom: 0.25rem; color: var(--muted-foreground); font-size: 0.6875rem; text-align: center; }
.losing .bars > .margin { color: var(--loss); font-size: 0.75rem; font-weight: 700; }

.prefix { display: grid; align-content: start; height: 2.75rem; padding-top: 0.3rem; font-size: 0.8125rem; font-weight: 600; line-height: 1.25; text-align: center; }
.prefix .digits { overflow: hidden; direction: rtl; text-overflow: ellipsis; }
.prefix small { color: var(--muted-foreground); font-size: 0.6875rem; font-weight: 400; }

.lane-name {
  position: sticky;
  left: 0;
  z-index: 1;
  display: grid;
  align-content: center;
  padding-right: 0.5rem;
  background: var(--background);
  box-shadow: 0 0.75rem var(--background);
  font-size: 0.8125rem;
  line-height: 1.25;
}
.lane-name b { overflow: hidden; font-weight: 600; text-overflow: ellipsis; white-space: nowrap; }
.lane-name small { color: var(--muted-foreground); }
.selling { margin-bottom: 0.5rem; }

.lane {
  display: grid;
  grid-template-columns: var(--track);
  min-height: 2.75rem;
  border-radius: 0.375rem;
  background: repeating-linear-gradient(135deg, transparent 0 5px, color-mix(in srgb, var(--border) 55%, transparent) 5px 6px);
}
.lane > * { grid-row: 1; }

.block {
  display: grid;
  align-content: start;
  grid-template-columns: minmax(0, 1fr);
  padding: 0.25rem 0.375rem;
  border: 1px solid var(--background);
  border-radius: 0.375rem;
  background: light-dark(#e6edef, #232f34);
  font-size: 0.8125rem;
  font-variant-numeric: tabular-nums;
  line-height: 1.2;
}
.block > * { position: sticky; left: calc(var(--names) + 0.375rem); width: fit-content; max-width: 100%; overflow: hidden; text-overflow: ellipsis; }
.block small { color: var(--muted-foreground); font-size: 0.6875rem; }
.selling .block { background: var(--primary); color: var(--primary-foreground); }
.selling .block small { color: inherit; }
.lane .blocked { border: 1px dashed var(--loss); background: var(--background); color: var(--loss); }

.route { align-self: end; height: 3px; margin: 0 0.375rem 0.25rem; border-radius: 2px; background: var(--gain); }
.route.losing { background: var(--loss); }

.legend { display: flex; flex-wrap: wrap; gap: 0.25rem 1.125rem; margin-block: 0 1.25rem; padding: 0; color: var(--muted-foreground); font-size: 0.75rem; list-style: none; }
.legend li { display: flex; align-items: center; gap: 0.375rem; margin-block: 0; }
.legend i { width: 0.875rem; height: 0.625rem; border-radius: 2px; }
.legend .key-sell { height: 3px; background: var(--primary-text); }
.legend .key-cost { background: var(--cost); }
.legend .key-gain { background: var(--margin); }
.legend .key-loss { background: var(--loss); }
.legend .key-route { height: 3px; background: linear-gradient(90deg, var(--gain) 50%, var(--loss) 50%); }

@media (prefers-reduced-motion: no-preference) {
  .bars > span { transition: bottom 250ms, height 250ms; }
}

@media (width < 40rem) {
  .overlay { --names: 5.5rem; }
}
