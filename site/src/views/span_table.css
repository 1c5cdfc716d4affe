.spans :global(tr:has(.walked)) { --row-background: var(--paper); }
.walked { font-weight: 600; }
.spans :global(tr:has(.whole-row)) { --row-background: var(--muted); }

.span-title { display: grid; justify-items: start; gap: 0.25rem; padding-block: 0.3rem; }
.span-title button { white-space: nowrap; }

/* On a phone each row is a card. */
@media (width < 40rem) {
  .spans { margin-inline: 0; padding-inline: 1rem; }
  .spans :global(tr:has(.walked, .whole-row)) { --row-background: var(--card); }
  .spans :global(td:has(.unused)) { display: none; }
  .span-title { grid-template-columns: minmax(0, 1fr) auto; align-items: center; gap: 0.5rem; padding-block: 0; }
  .span-title button { min-height: 2.5rem; }

  /* The Intended menu goes under its label, and gets the card's whole width. */
  .spans :global(td:has(.intent)) { padding-inline-start: 0; }
  .spans :global(td:has(.intent)::before) { position: static; display: block; float: none; margin-inline-start: 0; }
}
