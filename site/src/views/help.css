.help { width: 46rem; }
h2 { font: 700 1.6rem var(--font-heading); }
.parts { display: flex; flex-wrap: wrap; align-items: start; gap: 1rem 2.5rem; }
.parts > div { flex: 2 1 18rem; }
.parts > :global(dl) { flex: 1 1 13rem; margin: 0; font-size: 0.85rem; row-gap: 0.2rem; }
p, ol { margin: 0 0 0.9rem; line-height: 1.5; }
