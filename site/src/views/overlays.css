header { display: flex; align-items: center; justify-content: space-between; }
.overlay-log { width: 76rem; max-width: calc(100vw - 1.5rem); }
.overlay-guide { width: 48rem; max-width: calc(100vw - 1.5rem); }
.overlay-rules { width: 62rem; max-width: calc(100vw - 1.5rem); }
