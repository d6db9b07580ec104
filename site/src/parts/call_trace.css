.trace, .outlook { margin: 0; padding: 0; list-style: none; }
.trace { container-type: inline-size; }
.suppliers { margin-top: 0.25rem; padding-top: 0.25rem; border-top: 1px solid var(--border); }
.suppliers { --mark: var(--muted-foreground); }
.suppliers + .trace { margin-top: 0.75rem; padding-top: 0.75rem; border-top: 3px double var(--border); }
.trace li:has(.unused) { color: var(--muted-foreground); }

.trace li {
  display: grid;
  grid-template-columns: minmax(0, 1fr) auto 5.5rem 9.5rem;
  gap: 0.125rem 1rem;
  align-items: center;
  margin: 0;
  padding-block: 0.4rem;
}
.who { display: grid; line-height: 1.35; overflow-wrap: anywhere; }
small { color: var(--muted-foreground); }
b { font-weight: 600; }
.price, .verdict { font-variant-numeric: tabular-nums; text-align: end; }

@container (width < 34rem) {
  .trace li { grid-template-columns: minmax(0, 1fr) auto; }
  .price { grid-area: 1 / 2; }
}

.outlook li { position: relative; margin: 0; padding: 0 0 1rem 1.25rem; }
.outlook li::before, .outlook li:not(:last-child)::after { position: absolute; content: ""; }
.outlook li::before { top: 0.4rem; left: 0; width: 0.625rem; height: 0.625rem; border-radius: 50%; background: var(--muted-foreground); }
.outlook li.losing::before { background: var(--loss); }
.outlook li:not(:last-child)::after { inset: 1.25rem auto 0 0.25rem; width: 2px; background: var(--border); }
