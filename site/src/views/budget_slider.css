input { display: block; width: 100%; height: 1.25rem; min-height: 0; margin: 0; }
