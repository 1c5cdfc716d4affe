.load { width: min(38rem, 100vw - 1rem); max-width: none; }
.load[open] { display: grid; gap: 0.85rem; }
.load > *, p { margin: 0; font-size: 0.9rem; }
.load > h2 { font-size: 1.25rem; }

.drop { display: flex; flex-wrap: wrap; align-items: center; justify-content: start; gap: 0.5rem 0.75rem; padding: 1rem; border: 1.5px dashed var(--border); border-radius: 0.6rem; background: var(--paper); }
.drop:global(.dropping) { border-color: var(--first); }
textarea { height: 6.5rem; field-sizing: fixed; font: 0.8rem var(--font-mono, monospace); white-space: pre; }
.unit { display: flex; align-items: center; gap: 0.5rem; }
.unit select { width: auto; }
.found { display: grid; gap: 0.15rem; overflow-wrap: anywhere; }
footer { display: flex; justify-content: end; gap: 0.5rem; }
.meetings { padding-inline-start: 1.6rem; list-style: none; overflow-wrap: anywhere; }
.meetings li { margin: 0; }
