.outcome-bar { display: flex; height: 0.7rem; overflow: hidden; border-radius: 0.25rem; background: var(--secondary); }
.swatch { width: 0.6rem; height: 0.6rem; border-radius: 2px; }
span { background: var(--tone); }
