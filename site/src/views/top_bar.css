header {
  display: flex;
  flex-wrap: wrap;
  align-items: center;
  gap: 0.5rem 0.75rem;
  padding: 0.6rem var(--gutter);
  border-bottom: 1px solid var(--border);
  background: var(--background);
}

@media (width > 70rem) {
  header { position: sticky; top: 0; z-index: 10; }
}

.links { display: flex; margin-inline-end: auto; }
.links button { padding-inline: 0.5rem; }
h1 { font-size: 1.2rem; }
hgroup p { margin: 0; font-size: 0.8rem; }

/* It has room for the longest day's name, so that the controls stay put all week. */
.clock { display: flex; min-width: 12.5rem; align-items: center; gap: 0.5rem; font-size: 1.15rem; }
.clock b { font-size: 1.5rem; font-variant-numeric: tabular-nums; }
.clock.daylight :global(svg) { color: var(--text); }

.controls { display: flex; flex-wrap: wrap; align-items: center; gap: 0.4rem; }
.primary { min-width: 5.8rem; }

@media (width < 30rem) {
  .controls { flex: 1 0 100%; justify-content: space-between; gap: 0; }
  .links { margin-inline-start: -0.5rem; }
  button { padding-inline: 0.35rem; font-size: 0.8rem; }
  .primary { min-width: 4.6rem; }
}
