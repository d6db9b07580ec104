.ladder { display: grid; grid-template-columns: minmax(0, 1fr); gap: 0.25rem; margin: 0; padding: 0; list-style: none; }
.ladder li {
  display: flex;
  gap: 0.75rem;
  align-items: center;
  margin: 0;
  padding: 0.5rem 0.75rem;
  border: 1px solid var(--border);
  border-radius: var(--radius);
  color: var(--muted-foreground);
}

/* Each broader prefix is drawn wider than the one above it. */
.ladder li:first-child { margin-inline: 1.5rem; }
.ladder li:nth-child(2):not(:last-child) { margin-inline: 0.75rem; }
.ladder .name { flex: 1; min-width: 0; overflow: hidden; text-overflow: ellipsis; white-space: nowrap; }
.ladder .going { border-style: dashed; }
.ladder .going b { text-decoration: line-through; }
.ladder .taking { border-color: var(--primary-text); background: color-mix(in srgb, var(--primary-text) 8%, transparent); color: var(--foreground); }
.ladder .nothing { border-color: var(--soon); color: var(--foreground); }
p { margin: 0; }
