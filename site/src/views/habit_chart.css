svg { display: block; width: 100%; max-width: 32rem; }
text { font-size: 48px; fill: var(--muted-foreground); }
.ahead { opacity: 0.4; }
.track { fill: var(--secondary); }
.spell { fill: var(--push); }
.window { fill: #ffc14d26; stroke: var(--text); stroke-width: 4; }
.now { stroke: var(--foreground); stroke-width: 6; }
