.unit { display: flex; align-items: center; gap: 0.5rem; }
.unit select { width: auto; }
.meetings { padding-inline-start: 1.6rem; list-style: none; overflow-wrap: anywhere; }
.meetings li { margin: 0; }
