.choice { padding-block: 0.4rem; }
