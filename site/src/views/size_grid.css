.miss { display: flex; justify-content: end; gap: 0.35rem; width: 100%; padding: 0.2rem 0.6rem; border-radius: 0.35rem; color: var(--muted-foreground); font-variant-numeric: tabular-nums; }
.miss:hover { background: var(--muted); }
.miss.off { background: color-mix(in srgb, var(--off) 12%, transparent); color: var(--off); font-weight: 650; }
.miss[aria-current="true"] { box-shadow: inset 0 0 0 1.5px var(--foreground); }
