.fields { display: flex; flex-wrap: wrap; align-items: center; gap: 0.25rem; padding-block: 0.3rem; }
select, .amount { min-width: 0; min-height: 1.9rem; height: 1.9rem; padding-block: 0; font-size: 0.85rem; }
select { padding-inline: 0.5rem 1.4rem; text-overflow: ellipsis; }
.amount { width: 3.5rem; padding-inline: 0.4rem; text-align: end; }
.unit { width: 7.25rem; }

/* The menu has a line of its own, so that the piece's name shows. */
.intent { width: 100%; }

.by-size { display: flex; align-items: center; gap: 0.35rem; min-height: 1.9rem; margin-inline-start: auto; font-size: 0.85rem; font-weight: 400; white-space: nowrap; }

.amounts { display: grid; grid-template-columns: repeat(auto-fill, minmax(3.2rem, 1fr)); align-items: end; gap: 0.25rem; width: 100%; margin-bottom: 0.25rem; }
.amounts label { gap: 0; color: var(--muted-foreground); font-size: 0.75rem; font-weight: 400; text-align: center; white-space: normal; overflow-wrap: anywhere; }
.amounts .shown { color: var(--foreground); font-weight: 650; }
.amounts .amount { width: 100%; padding-inline: 0.25rem; }
.amount:placeholder-shown { border-color: var(--unset); }
.amount::placeholder { color: var(--unset); font-size: 0.75rem; }
