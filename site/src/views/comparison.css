li {
  display: flex;
  flex-wrap: wrap;
  align-items: center;
  gap: 0.5rem 1rem;
  padding-block: 0.6rem;
  border-top: 1px solid var(--border);
}

li > div { display: grid; flex: 1 1 18rem; gap: 0.2rem; }
h3 { font-size: 0.9rem; }
dl { display: grid; flex: 0 1 18rem; grid-template-columns: repeat(3, 1fr); gap: 0; text-align: end; }
dl div { display: block; }
dt { font-size: 0.72rem; color: var(--muted-foreground); }
dd { font-size: 1.3rem; font-weight: 700; font-variant-numeric: tabular-nums; }
#strategy-learned h3, #strategy-learned dd { color: var(--push); }
