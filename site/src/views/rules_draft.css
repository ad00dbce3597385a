.draft { display: grid; grid-template-columns: minmax(0, 1fr); gap: 0.75rem; }
.stages { display: grid; grid-template-columns: repeat(auto-fit, minmax(10rem, 1fr)); gap: 0.5rem; }
.target { display: flex; flex-wrap: wrap; align-items: center; gap: 0.4rem 1rem; }
.target label { display: flex; align-items: center; gap: 0.6rem; }
.target input { width: 4.5rem; }

/* It keeps its line when it's empty, so that the table holds still. */
#finding { flex: 1 1 18rem; min-height: 1lh; }

@media (width < 30rem) {
  .stages label { display: flex; align-items: center; justify-content: space-between; }
  .stages select { width: 60%; }
}
