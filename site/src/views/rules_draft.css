.draft { display: grid; grid-template-columns: minmax(0, 1fr); gap: 0.75rem; }
.stages { display: grid; grid-template-columns: repeat(auto-fit, minmax(10rem, 1fr)); gap: 0.5rem; }

@media (width < 30rem) {
  .stages label { grid-template-columns: 7rem 1fr; align-items: center; }
}
