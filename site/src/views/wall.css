.carrier {
  display: grid;
  grid-template-columns: 8.75rem 1fr;
  align-items: center;
  margin-inline: -1rem;
  padding: 0.15rem 1rem;
  border-top: 1px solid var(--border);
}

.carrier:last-child { border-bottom: 1px solid var(--border); }

.mast { display: grid; justify-items: start; gap: 0.15rem; }
h3 { display: flex; align-items: center; gap: 0.4rem; font-size: 0.95rem; }
.heard { font-size: 0.78rem; color: var(--muted-foreground); }
.phones { display: grid; grid-template-columns: repeat(12, 1fr); }

section { container-type: inline-size; }

@container (width < 47rem) {
  .carrier { grid-template-columns: 1fr; padding-block: 0.5rem; }
  .mast { display: flex; flex-wrap: wrap; align-items: center; gap: 0.6rem; }
  .heard { margin-inline-end: auto; }
}

@container (width < 38rem) {
  .phones { grid-template-columns: repeat(6, 1fr); }
}

.tools { display: flex; align-items: center; gap: 0.4rem; }
.broken { background: repeating-linear-gradient(-45deg, #ff70801a 0 10px, #ff708008 10px 20px); }
.heard.quiet { color: var(--text); }

.faults { display: grid; justify-items: start; gap: 1px; }
.fault { padding-inline: 0.4rem; border-radius: 0.3rem; background: var(--alarm); color: var(--background); font-size: 0.7rem; font-weight: 700; }
