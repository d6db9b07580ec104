.rows { min-height: 6rem; max-height: 11rem; white-space: pre; }
.problems { display: block; margin: 0; list-style: none; overflow-wrap: anywhere; }
.problems li { margin: 0; }

.columns-read { display: grid; grid-template-columns: auto minmax(0, 1fr); gap: 0.125rem 1rem; align-items: baseline; margin: 0; }
.columns-read dt { color: var(--muted-foreground); }
.columns-read dd { margin: 0; overflow-wrap: anywhere; }
