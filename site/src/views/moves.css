ul { display: grid; gap: 0.2rem; margin: 0; padding: 0; list-style: none; }
li { display: grid; grid-template-columns: minmax(0, 6.5rem) 5rem minmax(0, 1fr); align-items: center; gap: 0.6rem; margin: 0; font-size: 0.875rem; overflow-wrap: anywhere; }
.direction { color: var(--muted-foreground); }
.moved { font-weight: 600; }
.moved .direction { color: var(--foreground); font-weight: 400; }
input { width: 100%; min-height: 1.9rem; height: 1.9rem; padding: 0 0.4rem; font-size: 0.85rem; }
header { display: flex; align-items: baseline; justify-content: space-between; gap: 0.5rem; }
.link { font-size: 0.85rem; }
.own-name { display: block; color: var(--muted-foreground); font-weight: 400; }
