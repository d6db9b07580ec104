/* The tabs wrap. Past six and a half rows they scroll, so that the proposal stays in sight. */
.customer-tabs { flex-wrap: wrap; row-gap: 0; max-height: 15.5rem; overflow-y: auto; scrollbar-width: thin; }
.customer-tabs :global([role=tab]) { max-width: 100%; padding-block: 0.5rem; white-space: normal; text-align: start; }
.customer-tabs :global([role=tab]), .whose { overflow-wrap: anywhere; }

.markup { width: 8.5rem; }
.meanwhile { margin-bottom: 0.375rem; }

.strip {
  display: grid;
  grid-template-columns: auto minmax(0, 1fr) auto;
  gap: 1rem;
  align-items: center;
  padding: 1rem 1.25rem;
  border-radius: calc(var(--radius) * 1.5);
  background: color-mix(in srgb, var(--primary-text) 8%, transparent);
}
.strip div { display: grid; }
.strip b { font-size: 1.125rem; font-weight: 600; }
.strip small:not(.danger) { color: var(--muted-foreground); }
.strip .last { text-align: end; }
.strip .wait { text-align: center; }
.strip .wait b {
  margin-bottom: 0.25rem;
  padding-bottom: 0.625rem;
  background: repeating-linear-gradient(90deg, var(--primary-text) 0 6px, transparent 6px 11px) bottom / 100% 3px no-repeat;
  font-size: 0.875rem;
}

@media (width < 36rem) {
  .strip { gap: 0.625rem; padding: 0.75rem; }
  .strip b { font-size: 0.875rem; }
}
