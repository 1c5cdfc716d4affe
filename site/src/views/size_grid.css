.miss { position: relative; display: flex; justify-content: end; gap: 0.35rem; width: calc(100% + 0.4rem); padding: 0.2rem 0.4rem; border-radius: 0.35rem; color: var(--muted-foreground); font-variant-numeric: tabular-nums; }
button.miss:hover { background: var(--muted); }
.miss.off { background: color-mix(in srgb, var(--off) 12%, transparent); color: var(--off); font-weight: 650; }
.miss.unset { color: var(--unset); white-space: nowrap; }
.miss[aria-current="true"] { box-shadow: inset 0 0 0 1.5px var(--foreground); }
.miss:has(.was) :is(.now, .whole) { font-weight: 650; }
.miss:has(.was):not(.off) :is(.now, .whole) { color: var(--meets); }
