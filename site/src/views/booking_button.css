button { border: 1px solid var(--input); }
.booked { font-size: 0.8rem; font-weight: 600; color: var(--text); }
