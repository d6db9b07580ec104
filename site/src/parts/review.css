h3 { margin: 0; font-size: 0.875rem; }
p, ul, li { margin: 0; }
.shifts ul { padding: 0; list-style: none; }
.shifts li {
  display: grid;
  grid-template-columns: minmax(0, 3fr) minmax(0, 2fr) auto minmax(0, 2fr);
  gap: 0.75rem;
  align-items: center;
  padding-block: 0.375rem;
  border-bottom: 1px solid var(--border);
  line-height: 1.3;
}
.shifts li > span { display: grid; }
.shifts b { font-weight: 600; }
.shifts small { color: var(--muted-foreground); }
.shifts > p { margin-top: 0.375rem; }

.notice-check, .new-losses, .new-unrouted { display: grid; grid-template-columns: minmax(0, 1fr); gap: 0.375rem; }
.new-losses ul, .new-unrouted ul { padding-inline-start: 1.125rem; }
