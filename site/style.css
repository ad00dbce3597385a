@import "stet/look";

@palette { color: #3ddc97; gray: cool }

/* The console is always dark, so that a phone that wakes stands out like a lit window. */
:root, .dark {
  --background: light-dark(#fff, #0a0e1f);
  --card: light-dark(#fff, #10162c);
  --popover: light-dark(#fff, #19203c);
  --muted: light-dark(#f7f7fa, #182039);
  --secondary: light-dark(#f3f3f7, #1e2746);
  --accent: light-dark(#eeeef4, #222b4e);
  --border: light-dark(#ddd, #252d4c);

  --push: #3ddc97;
  --text: #ffc14d;
  --alarm: #ff7080;
  --gutter: max(1rem, (100vw - 90rem) / 2);
}

p, h2, h3, ul, ol, dl, dd, li { margin: 0; }
ul, ol { padding: 0; list-style: none; }

main { display: grid; grid-template-columns: minmax(0, 1fr); gap: 1rem; padding: 1rem var(--gutter) 3rem; }

.stack { gap: 1rem; }
.beside { display: grid; grid-template-columns: minmax(0, 1fr); gap: 1rem; }

@media (width > 70rem) {
  .beside { grid-template-columns: minmax(0, 1fr) 23rem; }
}

.panel {
  display: flex;
  flex-direction: column;
  gap: 0.75rem;
  padding: 0.9rem 1rem;
  border: 1px solid var(--border);
  border-radius: 0.9rem;
  background: var(--card);
}

.panel > header { display: flex; flex-wrap: wrap; align-items: center; justify-content: space-between; gap: 0.5rem 1rem; }
.panel h2 { font-size: 1.05rem; }
#inspector h3 { margin-bottom: 0.35rem; font-size: 0.85rem; }
.panel hgroup p, .hint { margin: 0; font-size: 0.8rem; color: var(--muted-foreground); }

/* Each outcome has one color, wherever it's drawn. */
.tone-by_push { --tone: var(--push); }
.tone-by_text { --tone: var(--text); }
.tone-late { --tone: #d79bff; }
.tone-replaced { --tone: #7f8cc4; }
.tone-expired { --tone: var(--alarm); }
.tone-waiting { --tone: #e3e8fb; }
.toned { color: var(--tone); }

.state-online { color: var(--push); }
.state-data_off { color: #7f8cc4; }
.state-out_of_data { color: #d79bff; }
.state-dead { color: var(--alarm); }

.token {
  display: grid;
  flex: none;
  place-items: center;
  width: 1.3rem;
  height: 1.3rem;
  border-radius: 50%;
  background: #e3e8fb;
  color: var(--background);
}

.token svg { width: 0.85rem; height: 0.85rem; }
.token.sent { border: 1.5px dashed; background: var(--background); color: #e3e8fb; }

.legend {
  display: flex;
  flex-wrap: wrap;
  gap: 0.3rem 0.9rem;
  font-size: 0.75rem;
  color: var(--muted-foreground);
}

.legend li { display: flex; align-items: center; gap: 0.3rem; }
