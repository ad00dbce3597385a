/* Its height doesn't follow its contents, so the page holds still while messages come and go. */
.queue { flex: 1 0 auto; height: 17.5rem; overflow-y: auto; }

li {
  display: grid;
  grid-template-columns: auto 1fr;
  align-items: center;
  gap: 0.2rem 0.5rem;
  margin-bottom: 0.4rem;
  padding: 0.45rem 0.6rem;
  border-radius: 0.6rem;
  background: var(--muted);
  line-height: 1.3;
}

.title { font-weight: 600; }
li .hint { font-size: 0.72rem; }
button { border: 1px solid var(--input); }
.why { grid-column: 1 / -1; font-size: 0.8rem; }
.why b { color: var(--text); }
.texts { grid-column: 1 / -1; display: flex; flex-wrap: wrap; align-items: center; gap: 0.2rem 0.5rem; }
