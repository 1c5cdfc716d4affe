p { margin: 0; font-size: 0.85rem; }

/* There's room for two lines, so that Apply stays put when the advice changes. */
#advice { min-height: 2lh; margin-top: 0.5rem; color: var(--muted-foreground); }

.sizes { display: grid; grid-template-columns: repeat(auto-fill, minmax(6.5rem, 1fr)); gap: 0.35rem; }

.recheck { --tone: var(--meets); display: flex; flex-wrap: wrap; align-items: baseline; justify-content: space-between; gap: 0 0.25rem; padding: 0.35rem 0.4rem; border-radius: 0.4rem; background: color-mix(in srgb, var(--tone) 11%, transparent); font-size: 0.85rem; text-align: start; }
.recheck.off { --tone: var(--off); }
.recheck.unset { --tone: var(--unset); }
.recheck[aria-current="true"] { box-shadow: inset 0 0 0 1.5px var(--tone); }
.state { color: var(--tone); font-size: 0.75rem; font-weight: 600; }

/* These are small enough not to wrap, so that Apply stays put when a figure gains a digit. */
.recheck small { width: 100%; color: var(--muted-foreground); font-size: 0.7rem; font-variant-numeric: tabular-nums; }
