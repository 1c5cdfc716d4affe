.transport { display: flex; align-items: center; gap: 0.25rem; padding: 0.5rem 1rem; }
.walk { min-width: 5.75rem; background: var(--foreground); color: var(--card); }

.track { --thumb: 18px; position: relative; flex: 1; display: grid; align-items: center; margin-inline-start: 0.5rem; }
.track > * { grid-area: 1 / 1; }

.spans { display: flex; gap: 3px; margin-inline: calc(var(--thumb) / 2); }
.spans span { flex: 1; height: 6px; border-radius: 3px; background: var(--border); }
.spans .off { background: var(--off); }

input { appearance: none; width: 100%; height: 2rem; margin: 0; background: none; cursor: grab; }
input::-webkit-slider-runnable-track { background: none; }
input::-moz-range-track { background: none; }

input::-webkit-slider-thumb {
  appearance: none;
  width: var(--thumb);
  height: var(--thumb);
  border: 2px solid var(--foreground);
  border-radius: 50%;
  background: var(--card);
}

input::-moz-range-thumb {
  box-sizing: border-box;
  width: var(--thumb);
  height: var(--thumb);
  border: 2px solid var(--foreground);
  border-radius: 50%;
  background: var(--card);
}
