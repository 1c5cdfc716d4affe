@import "stet/look";

@palette { color: #7a3b8f; gray: warm }

:root {
  --font-heading: "Iowan Old Style", "Palatino Linotype", Palatino, Georgia, serif;
  --page-width: 92rem;
  --gutter: clamp(0.6rem, 2vw, 1.5rem);
  --desk: light-dark(#f4efe8, #171413);
  --paper: light-dark(#fffcf5, #1e1a18);
  --paper-dot: light-dark(#d5c9b6, #453d37);
  --first: light-dark(#7a3b8f, #d3a0e6);
  --second: light-dark(#0b6e86, #67c6dc);
  --off: light-dark(#c2370f, #ff9268);
  --meets: light-dark(#2b7336, #7fcf8b);
  --unset: light-dark(#7d5c00, #e3c05f);
}

html, body { background: var(--desk); }

/* Each piece keeps one color wherever it's drawn or named. */
.first { --piece: var(--first); }
.second { --piece: var(--second); }

main { display: grid; gap: 1rem; max-width: var(--page-width); margin-inline: auto; padding: 1rem var(--gutter) 3rem; }

aside { display: grid; align-content: start; gap: 1rem; min-width: 0; }

@media (width >= 74rem) {
  main { grid-template-columns: minmax(0, 1fr) 23.5rem; grid-template-rows: auto auto 1fr; align-items: start; }
  .title { grid-column: 1 / -1; }
  aside { grid-area: 2 / 2 / span 2; }
}

.title .badge { margin-inline-end: 0.5rem; }
.title { display: flex; flex-wrap: wrap; align-items: baseline; gap: 0 1rem; }
.title h1 { margin: 0; font-size: 1.65rem; font-weight: 400; }
.title h1 span { color: var(--piece); font-weight: 600; }
.title p { margin: 0; color: var(--muted-foreground); }

.sheet { min-width: 0; overflow: clip; border: 1px solid var(--border); border-radius: 0.75rem; background: var(--card); }

.sheet > header { display: flex; flex-wrap: wrap; align-items: baseline; gap: 0.25rem 1rem; padding: 0.85rem 1rem 0.5rem; }
.sheet > header p { flex: 1 1 16rem; margin: 0; color: var(--muted-foreground); font-size: 0.85rem; }
.sheet h2 { margin: 0; font-size: 1.15rem; }
b:is(.first, .second) { color: var(--piece); }

/* Tables lie directly on a sheet. */
.sheet table { --row-background: var(--card); font-size: 0.875rem; }
.sheet th { background: var(--card); }
.sheet th, .sheet th * { white-space: normal; }
#grid :is(th, td):first-child { padding-inline-start: 1rem; }

@media (width >= 40rem) {
  .sheet :is(th, td) { padding: 0.15rem 0.5rem; line-height: 1.25; }
  .sheet :is(th, td):first-child { padding-inline-start: 1rem; }
  .sheet :is(th, td):last-child { padding-inline-end: 1rem; }
}

.tally { display: inline-grid; place-items: center; grid-auto-flow: column; min-width: 1.15rem; height: 1.15rem; border-radius: 1rem; color: var(--meets); font-size: 0.75rem; font-weight: 650; }
.tally.off { background: var(--off); color: var(--card); }
.tally.unset { box-shadow: inset 0 0 0 1px var(--unset); color: var(--unset); }
.tally.worded { padding-inline: 0.4rem; }

.verdict { color: var(--meets); }
.verdict.off { color: var(--off); font-weight: 600; }
.verdict.unset { color: var(--unset); font-weight: 600; }

/* A figure as it stands, which is followed by what the preview would make it. */
.was { color: var(--muted-foreground); font-size: 0.9em; font-weight: 400; }
.was::after { content: " →"; }

/* The panel's buttons are at the right, so toasts keep to the left. */
.toasts { --toasts-inset: auto auto 1rem 1rem; }

/* The dialogs that load pieces and allowances. */
.load { width: min(38rem, 100vw - 1rem); max-width: none; }
.load[open] { display: grid; gap: 0.85rem; }
.load > *, .load p { margin: 0; font-size: 0.9rem; }
.load > h2 { font-size: 1.25rem; }
.load .drop { display: flex; flex-wrap: wrap; align-items: center; justify-content: start; gap: 0.5rem 0.75rem; padding: 1rem; border: 1.5px dashed var(--border); border-radius: 0.6rem; background: var(--paper); }
.load .drop.dropping { border-color: var(--first); }
.load textarea { height: 6.5rem; field-sizing: fixed; font: 0.8rem var(--font-mono, monospace); white-space: pre; }
.load .alert { overflow-wrap: anywhere; }
.load .found { display: grid; gap: 0.15rem; }
.load footer { display: flex; justify-content: end; gap: 0.5rem; }
