.spans :global(tr:has(.walked)) { --row-background: var(--paper); }
.walked { font-weight: 600; }

/* On a phone each row is a card. */
@media (width < 40rem) {
  .spans { margin-inline: 0; padding-inline: 1rem; }
  .spans :global(tr:has(.walked)) { --row-background: var(--card); }
}
