.overview {
  display: grid;
  grid-template-columns: minmax(0, 8fr) minmax(0, 5fr);
  gap: 1rem;
}

.spotlight {
  display: grid;
  gap: 0.75rem;
  padding: 1.25rem 1.5rem;
  border-radius: calc(var(--radius) * 1.5);
  background: linear-gradient(135deg, #0b2a33, #123f49);
  color: #eaf6f7;
}
.spotlight header { display: grid; grid-template-columns: 1fr auto; gap: 0 1rem; align-content: start; margin: 0; }
.spotlight header p { grid-column: 1 / -1; margin: 0; color: #b5d3d7; }
.spotlight header a { grid-area: 1 / 2; display: flex; align-items: center; gap: 0.25rem; font-size: 0.8125rem; }
.spotlight header small { color: #93bcc2; font-size: 0.8125rem; }
.spotlight h2 { grid-column: 1 / -1; margin: 0; font-size: 1.375rem; }
.spotlight ul { display: grid; gap: 0.5rem; margin: 0; padding: 0; list-style: none; }
.spotlight li {
  display: grid;
  grid-template-columns: minmax(0, 1fr) auto 7rem;
  gap: 0.125rem 1rem;
  align-items: baseline;
  margin: 0;
}
.spotlight li > :global(.digits) { font-size: 1.125rem; }
.spotlight b { grid-column: -2; text-align: end; }
.spotlight .cost { --mark: var(--loss); }
.spotlight .total { padding-top: 0.625rem; border-top: 1px solid #ffffff2b; }
.spotlight .total b { color: var(--loss); font-size: 1.5rem; }

.figures { display: grid; grid-template-columns: 1fr 1fr; gap: 1rem; margin: 0; }
.figures div {
  display: grid;
  align-content: center;
  padding: 0.875rem 1.125rem;
  border: 1px solid var(--border);
  border-radius: calc(var(--radius) * 1.5);
}
.figures .deadline { grid-column: 1 / -1; }
.figures dt { color: var(--muted-foreground); font-size: 0.8125rem; font-weight: 400; }
.figures dd { margin: 0; font-size: 1.5rem; font-weight: 600; }
.figures dd.muted { font-size: 0.8125rem; font-weight: 400; }

.calendar {
  position: relative;
  display: block;
  width: 6rem;
  height: 0.375rem;
  margin-top: 0.375rem;
  border-radius: 1rem;
  background: var(--border);
}
.calendar span { position: absolute; inset-block: 0; border-radius: inherit; background: var(--loss); }
.calendar.soon span { background: var(--soon); }

@media (width < 56rem) {
  .overview { grid-template-columns: minmax(0, 1fr); }
}

@media (width < 36rem) {
  .spotlight { padding: 1rem; }
  .spotlight li { grid-template-columns: minmax(0, 1fr) auto; }
  .spotlight li:not(.total) > span:first-child { grid-column: 1 / -1; }
}
