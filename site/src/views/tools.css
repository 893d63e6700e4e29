label {
  display: flex;
  align-items: center;
  gap: 0.3rem;
  margin: 0;
  min-height: 1.9rem;
  font-size: 0.85rem;
}

label span { flex: 0 0 2.3rem; }
input { flex: 1; min-width: 0; margin: 0; }
.reading { text-align: end; font-variant-numeric: tabular-nums; color: var(--candle); }

.buttons { display: flex; gap: 0.4rem; margin-top: 0.4rem; }
.buttons button { flex: auto; padding-inline: 0.5rem; font-size: 0.85rem; }

.cuts { display: grid; grid-template-columns: repeat(auto-fill, minmax(2.8rem, 1fr)); gap: 0.4rem; }
.cuts button { height: 2.4rem; padding: 0.1rem; }
.cuts button:not(.free) :global(svg) { width: 100%; height: 100%; }

.cuts button[aria-pressed="true"] {
  border-color: var(--candle);
  background: #3b2a24;
  color: var(--candle);
}

.cuts button.free { border-style: dashed; border-color: #5a4c7d; background: none; }
