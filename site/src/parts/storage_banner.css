.banner {
  max-width: none;
  margin: 0 0 1.25rem;
  padding: 0.5rem 0.875rem;
  border-radius: var(--radius);
  background: color-mix(in srgb, var(--primary-text) 8%, transparent);
  font-size: 0.8125rem;
}
.banner button { font-size: inherit; text-decoration: underline; }
.trouble { background: color-mix(in srgb, var(--loss) 16%, transparent); }
