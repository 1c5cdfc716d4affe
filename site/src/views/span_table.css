.spans :global(tr:has(.walked)) { --row-background: var(--paper); }
.walked { font-weight: 600; }
.spans :global(tr:has(.whole-row)) { --row-background: var(--muted); }

.span-title { display: grid; justify-items: start; gap: 0.25rem; padding-block: 0.3rem; }
.span-title button { white-space: nowrap; }

/* The columns need 834 pixels. With less, the lengths give way, so that Result stays in view. */
@media (48rem < width < 56rem) or (74rem <= width < 82rem) {
  .spans :global(table) { min-width: 0; }
  .spans :global(th:is(:nth-child(3), :nth-child(4))) { width: 4.25rem; }
  .spans :global(td:has(.was)) { white-space: normal; }
  .was { white-space: nowrap; }
}

/* On a phone each row is a card. */
@media (width < 40rem) {
  .spans { margin-inline: 0; padding-inline: 1rem; }
  .spans :global(tr:has(.walked, .whole-row)) { --row-background: var(--card); }
  .spans :global(td:has(.unused)) { display: none; }
  .span-title { grid-template-columns: minmax(0, 1fr) auto; align-items: center; gap: 0.5rem; padding-block: 0; }
  .span-title button { min-height: 2.5rem; }

  /* The Intended menu goes under its label, and gets the card's whole width. */
  .spans :global(td:has(.intent)) { padding-inline-start: 0; }
  .spans :global(td:has(.intent)::before) { position: static; display: block; float: none; margin-inline-start: 0; }
}
