.detail { display: grid; gap: 0.4rem; padding: 0.7rem; border: 1px solid var(--border); background: var(--desk); }
.detail > button { justify-self: start; }
.line { display: grid; grid-template-columns: minmax(0, 1fr) min(9rem, 35%) 2.1rem; align-items: center; gap: 0.4rem; }
.name { font-weight: 700; }
label { display: flex; align-items: center; }
small { flex: 0 0 3.2rem; }
input, select { width: 100%; min-width: 0; }
