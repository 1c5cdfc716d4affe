.fields { display: grid; grid-template-columns: 3.75rem 7.25rem minmax(0, 1fr); gap: 0.25rem; }
select, input { width: 100%; min-width: 0; min-height: 1.9rem; height: 1.9rem; padding-block: 0; font-size: 0.85rem; }
select { padding-inline: 0.5rem 1.4rem; text-overflow: ellipsis; }
input { padding-inline: 0.4rem; text-align: end; }

/* The menu has a line of its own, so that the piece's name shows. */
.intent { grid-column: 1 / -1; }
