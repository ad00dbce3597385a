.tile {
  display: grid;
  justify-items: center;
  gap: 0.25rem;
  min-width: 0;
  padding: 0.45rem 0 0.25rem;
  border-radius: 0.6rem;
}

.tile:hover { background: var(--muted); }
.tile[aria-pressed="true"] { background: var(--accent); box-shadow: inset 0 0 0 1px var(--input); }
.name { font-size: 0.72rem; color: var(--muted-foreground); white-space: nowrap; }
.tile[aria-pressed="true"] .name { color: var(--foreground); }

.body {
  position: relative;
  display: grid;
  place-items: center;
  width: 2.2rem;
  height: 3.7rem;
  border: 2px solid #3a4468;
  border-radius: 0.5rem;
  background: #161d38;
  transition: background-color 0.3s, border-color 0.3s, box-shadow 0.3s;
}

/* This is the earpiece. */
.body::before {
  content: "";
  position: absolute;
  top: 3px;
  width: 0.6rem;
  height: 2px;
  border-radius: 1px;
  background: #fff3;
}

.state-online { border-color: var(--push); background: #12463c; box-shadow: 0 0 14px #3ddc9750; }
.body.cut-off { border-color: #8b93ad; background: #343b55; color: var(--foreground); box-shadow: none; }
.state-dead { border-color: #272c42; background: #04050a; }

.landing {
  position: absolute;
  inset: -2px;
  display: grid;
  place-items: center;
  border-radius: inherit;
  background: var(--tone);
  color: var(--background);
  box-shadow: 0 0 20px var(--tone);
}

.pile { position: absolute; top: -0.35rem; right: -0.8rem; display: grid; gap: 1px; }

@media (prefers-reduced-motion: no-preference) {
  .landing { animation: buzz 0.1s 4; }
  .token { animation: drop 0.35s ease-out; }
}

@keyframes buzz {
  25% { rotate: 5deg; }
  75% { rotate: -5deg; }
}

@keyframes drop {
  from { opacity: 0; translate: 0 -1.2rem; }
}
