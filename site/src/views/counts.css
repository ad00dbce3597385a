/* The hover card's own wrappers let the bar fill them. */
.counted, .counted > :global(:first-child) { display: grid; }
.counted :global(.floating-panel):not(:has([role="tooltip"])) { visibility: hidden; }

/* It looks like any other tooltip. */
.counted :global([role="dialog"]) {
  width: auto;
  max-width: min(18rem, 100vw - 2rem);
  padding: 0.25rem 0.5rem;
  border: 0;
  border-radius: 0.4rem;
  background: var(--foreground);
  color: var(--background);
  font-size: 0.82rem;
}
