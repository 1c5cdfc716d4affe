.spans :global(tr:has(.walked)) { --row-background: var(--paper); }
.walked { font-weight: 600; }
.spans :global(tr:has(.whole-row)) { --row-background: var(--muted); }

/* On a phone each row is a card. */
@media (width < 40rem) {
  .spans { margin-inline: 0; padding-inline: 1rem; }
  .spans :global(tr:has(.walked, .whole-row)) { --row-background: var(--card); }
  .spans :global(td:has(.unused)) { display: none; }

  /* The Intended menu goes under its label, and gets the card's whole width. */
  .spans :global(td:has(.intent)) { padding-inline-start: 0; }
  .spans :global(td:has(.intent)::before) { position: static; display: block; float: none; margin-inline-start: 0; }
}
