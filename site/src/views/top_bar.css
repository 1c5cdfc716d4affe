.top-bar {
  display: flex;
  align-items: center;
  gap: 0.35rem;
  padding: 0.5rem max(var(--gutter), 50% - var(--page-width) / 2 + var(--gutter));
  border-bottom: 1px dashed color-mix(in srgb, var(--first) 45%, transparent);
  background: var(--card);
}

.name { display: flex; align-items: center; gap: 0.45rem; margin-inline-end: auto; color: var(--first); font: 600 1.15rem var(--font-heading); white-space: nowrap; }
.tagline { flex: 1; margin: 0 0.75rem; color: var(--muted-foreground); font-size: 0.875rem; }

@media (width < 58rem) {
  .top-bar { flex-wrap: wrap; gap: 0.1rem; }
  .tagline { display: none; }
}
