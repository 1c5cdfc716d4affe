.ledger { display: grid; gap: 0.6rem; padding: 0.85rem 1rem 1rem; outline: none; }
p { margin: 0; font-size: 0.85rem; overflow-wrap: anywhere; }

ul { margin: 0; padding: 0; list-style: none; }
li { display: grid; grid-template-columns: minmax(2.25rem, auto) minmax(0, 1fr) auto; align-items: center; gap: 0.5rem; margin: 0; padding-block: 0.35rem; border-top: 1px solid var(--border); font-size: 0.875rem; }
.changes b { font-weight: 500; }

.exports { display: flex; flex-wrap: wrap; gap: 0.5rem; }
.exports button { flex: 1; }
.link { justify-self: start; font-size: 0.85rem; }
