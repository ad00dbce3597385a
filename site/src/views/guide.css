.guide { display: grid; grid-template-columns: repeat(auto-fit, minmax(16rem, 1fr)); gap: 1.4rem 2.5rem; }
.lead { grid-column: 1 / -1; font-size: 1rem; }
section { display: grid; align-content: start; gap: 0.45rem; }
h3 { color: var(--push); font-size: 0.95rem; }
.lifetime { display: flex; align-items: center; gap: 0.5rem; }
.lifetime b { margin-inline-start: auto; }
