.panel, .day { flex: 1; }
.day { display: grid; margin: 0; padding: 0; }

header :global([role="tablist"]) { gap: 0; margin: 0; }
header :global([role="tab"]) { display: grid; justify-items: center; gap: 0; width: 2.6rem; padding: 0 0 0.3rem; font-size: 0.8rem; }

.chart {
  display: grid;
  grid-template: minmax(8rem, 1fr) auto / auto 1fr;
  gap: 0.2rem 0.4rem;
  padding-top: 1.1rem;
  font-size: 0.72rem;
  color: var(--muted-foreground);
}

.scale { display: grid; align-content: space-between; justify-items: end; line-height: 0; }
.hours { display: grid; grid-auto-columns: 1fr; grid-auto-flow: column; grid-column: 2; }

.plot {
  position: relative;
  display: flex;
  border-block: 1px solid var(--border);
  background: linear-gradient(var(--border), var(--border)) center / 100% 1px no-repeat;
}

.column { flex: 1; }
.bar { position: relative; display: flex; flex-direction: column-reverse; padding-inline: 7.5%; }
.bar:hover { background: #fff1; }
.bar span { background: var(--tone); }

.band { position: absolute; inset-block: 0; border-inline: 1px dashed var(--alarm); background: #ff70801f; }

.band span {
  position: relative;
  z-index: 1;
  display: block;
  margin-top: -1.1rem;
  line-height: 1.1rem;
  padding-inline: 0.3rem;
  overflow: hidden;
  background: #4a2439c0;
  color: var(--foreground);
  text-overflow: ellipsis;
  white-space: nowrap;
}
