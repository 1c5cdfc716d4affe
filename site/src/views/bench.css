.bench :global([role="tablist"]) { flex-wrap: wrap; row-gap: 0; padding-inline: 1rem; }
.bench :global([role="tabpanel"]) { margin: 0; padding: 0; }

.tabletop { display: grid; grid-template-columns: minmax(0, 1fr) 15rem; border-bottom: 1px solid var(--border); }
.tabletop :global(.stage) { align-content: center; border-right: 1px solid var(--border); border-radius: 0; background: var(--paper); }

footer { display: flex; flex-wrap: wrap; align-items: center; gap: 0.5rem 1.5rem; padding: 0.6rem 1rem; }
footer p { flex: 1 1 100%; margin: 0; color: var(--muted-foreground); font-size: 0.8rem; }
footer button { margin-inline-end: auto; }
footer label { display: flex; align-items: center; gap: 0.4rem; font-size: 0.85rem; }
footer input { width: 3.5rem; min-height: 1.9rem; height: 1.9rem; padding: 0 0.4rem; text-align: end; }

@media (width < 44rem) {
  .tabletop { grid-template-columns: minmax(0, 1fr); }
  .tabletop :global(.stage) { border-right: 0; }
}
