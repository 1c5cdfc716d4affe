.panel { display: grid; gap: 0.85rem; padding: 0.85rem 1rem 1rem; outline: none; }
.panel :global(h3) { margin: 0 0 0.4rem; font: 600 0.85rem var(--font-sans); letter-spacing: 0; }
.panel :global(h3 small) { color: var(--muted-foreground); font-weight: 400; }
.hint { margin: 0; color: var(--muted-foreground); font-size: 0.875rem; }

.pieces, .choices { display: grid; grid-template-columns: repeat(2, minmax(0, 1fr)); gap: 0.5rem; }
.choices :is(label, select) { min-width: 0; width: 100%; font-size: 0.85rem; text-overflow: ellipsis; }

.choice { display: flex; align-items: center; padding-inline-end: 0.2rem; border: 1px solid color-mix(in srgb, var(--piece) 45%, transparent); border-radius: 0.5rem; background: color-mix(in srgb, var(--piece) 7%, transparent); }
.choice:has(.yield:enabled:hover) { border-color: var(--piece); }
.choice:has(.yield[aria-pressed="true"]) { border-color: var(--piece); box-shadow: 0 0 0 1px var(--piece); }
.choice:has(.yield:disabled) { border-color: var(--border); background: var(--muted); }

.yield { display: grid; flex: 1; justify-content: start; gap: 0; min-width: 0; padding: 0.5rem 0 0.5rem 0.7rem; background: none; box-shadow: none; text-align: start; }
.yield:disabled { opacity: 1; }
.yield b { color: var(--piece); overflow-wrap: anywhere; }
.yield small { color: var(--muted-foreground); }
.lock[aria-pressed="false"] { color: var(--muted-foreground); }

form { display: flex; gap: 0.5rem; }
form .primary { flex: 1; }
