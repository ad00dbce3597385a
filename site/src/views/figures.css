.figures { display: grid; grid-template-columns: repeat(2, minmax(0, 1fr)); gap: 1rem; }

@media (width > 70rem) {
  .figures { grid-template-columns: repeat(3, minmax(0, 1fr)) 23rem; }
}

.panel { gap: 0; justify-content: space-between; padding-block: 0.65rem; }
.panel h2 { font-size: 0.85rem; font-weight: 500; letter-spacing: 0; }
.figure { font-size: 2.1rem; font-weight: 700; line-height: 1.25; font-variant-numeric: tabular-nums; }
#useful .figure { color: var(--push); }
#spent .figure { color: var(--text); font-size: 1.3rem; }
