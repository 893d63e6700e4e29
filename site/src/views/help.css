.help { width: 46rem; }
.help::backdrop { background: rgb(8 5 16 / 0.7); }
h2 { font: 700 1.6rem var(--font-heading); outline: none; }
h3 { margin: 0 0 0.4rem; font: 700 1.2rem var(--font-heading); }
.parts { display: flex; flex-wrap: wrap; align-items: start; gap: 1rem 2.5rem; }
.parts > div { flex: 2 1 18rem; }
.parts > :global(dl) { flex: 1 1 13rem; margin: 0; font-size: 0.85rem; }
.parts > :global(dl > *) { padding-block: 0.15rem; }
p, ol { margin: 0 0 0.9rem; line-height: 1.5; }
