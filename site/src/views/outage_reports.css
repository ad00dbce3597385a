section { outline: none; }
ul { max-height: 19rem; overflow-y: auto; }
li { display: grid; gap: 0.35rem; padding-block: 0.6rem; border-top: 1px solid var(--border); }
li header { display: flex; align-items: center; justify-content: space-between; }
h3 { font-size: 0.9rem; }
.empty { flex: 1; align-content: center; }
