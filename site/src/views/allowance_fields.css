.fields { display: grid; grid-template-columns: minmax(0, 1fr) 3.25rem 3.75rem; gap: 0.25rem; }
select, input { width: 100%; min-width: 0; min-height: 1.9rem; height: 1.9rem; padding-block: 0; font-size: 0.85rem; }
select { padding-inline: 0.5rem 1.4rem; text-overflow: ellipsis; }
input { padding-inline: 0.4rem; text-align: end; }

/* On a phone the menu has a line of its own, so that the piece's name shows. */
@media (width < 40rem) {
  .fields { grid-template-columns: 4.5rem 4.5rem minmax(0, 1fr); }
  .intent { grid-column: 1 / -1; }
}
