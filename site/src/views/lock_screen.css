/* It's drawn as the top of a phone, which rises from the panel's bottom edge. */
.lock-screen {
  align-self: center;
  width: min(100%, 24rem);
  min-height: 19rem;
  margin-bottom: -0.9rem;
  padding: 0.4rem 0.6rem;
  border: 5px solid #3a4468;
  border-bottom: 0;
  border-radius: 1.8rem 1.8rem 0 0;
  background: linear-gradient(165deg, #172a5e, #3b2159 60%, #5b2a45);
}

.lock-screen::before {
  content: "";
  display: block;
  width: 3.5rem;
  height: 0.4rem;
  margin: 0 auto 0.4rem;
  border-radius: 1rem;
  background: #0008;
}

h3 { text-align: center; }
.hint { font-size: 0.72rem; line-height: 1.3; text-align: center; color: #dcd6ec; }

li {
  display: grid;
  grid-template-columns: auto 1fr auto;
  align-items: center;
  gap: 0.55rem;
  margin-bottom: 0.3rem;
  padding: 0.4rem 0.55rem;
  border-radius: 0.8rem;
  background: #ffffff1a;
  line-height: 1.3;
}

.channel { display: grid; padding: 0.4rem; border-radius: 0.5rem; background: var(--tone); color: var(--background); }
.title { font-size: 0.85rem; font-weight: 600; }
.when, .receipt { font-size: 0.72rem; color: #dcd6ec; }
.receipt { display: grid; justify-items: end; }
