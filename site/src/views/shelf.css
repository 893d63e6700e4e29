p { display: flex; justify-content: space-between; margin: 0 0 0.3rem; font-size: 0.8rem; }

.places {
  display: grid;
  grid-template: 3.5rem / repeat(5, minmax(0, 1fr));
  gap: 0.3rem;
  padding-bottom: 0.25rem;
  border-bottom: 4px solid #6d4733;
}

.places button {
  flex-direction: column;
  gap: 0;
  height: auto;
  padding: 0.15rem;
  font-size: 0.8rem;
  font-weight: 600;
  color: var(--ribbon, inherit);
}

.places button[aria-pressed="true"] { border-color: var(--candle); background: #3b2a24; }
.places button :global(svg) { width: 100%; height: 2rem; }
.unused { border: 1px dashed #5a4c7d; border-radius: var(--radius); }
