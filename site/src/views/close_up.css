.close-up { display: grid; align-content: center; gap: 0.3rem; margin: 0; padding: 1rem; }
.piece-name { margin: 0; color: var(--piece); font-size: 0.8rem; font-weight: 600; }

svg { width: 100%; border: 1px solid var(--border); border-radius: 0.5rem; background: var(--paper); }
/* With no amount, the picture can't say how the notches meet. */
.close-up:has(.unset) svg { opacity: 0.35; }
.cloth { fill: var(--piece); opacity: 0.15; }
.ticks { fill: none; stroke: var(--piece); }
.notch { fill: var(--piece); }
.ghost { fill: none; stroke: var(--piece); stroke-dasharray: 3 2; }
.arrow { fill: none; stroke: var(--piece); stroke-width: 1.6; }
.slack { fill: var(--foreground); opacity: 0.1; }
.needle { stroke: var(--foreground); stroke-dasharray: 2 3; }

figcaption { display: grid; gap: 0.15rem; align-content: start; min-height: 6rem; margin-top: 0.75rem; }
small { color: var(--muted-foreground); font-size: 0.85rem; }
strong { color: var(--meets); font-size: 1.1rem; line-height: 1.25; }
strong.off { color: var(--off); }
strong.unset { color: var(--unset); }
strong.ahead { color: var(--muted-foreground); }

@media (width < 44rem) {
  .close-up { grid-template-columns: 3fr 2fr; gap: 0.2rem 0.75rem; padding-block: 0.6rem; }
  .close-up > * { grid-column: 1; }
  .close-up > figcaption { grid-area: 1 / 2 / span 3; align-content: center; margin: 0; }
  strong { font-size: 1rem; }
}
