.list-card { display: flex; gap: 0.5rem; align-items: center; padding: 0.875rem 1rem; color: inherit; text-decoration: none; }
.list-card:hover { border-color: var(--primary-text); }
.list-card > :first-child { display: grid; flex: 1; min-width: 0; overflow-wrap: anywhere; }
.list-card b { font-weight: 600; }
.list-card small { color: var(--muted-foreground); }
