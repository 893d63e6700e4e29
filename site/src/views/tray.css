.cutters {
  display: grid;
  grid-template-columns: repeat(auto-fill, minmax(4rem, 1fr));
  gap: 0.4rem;
}

button {
  flex-direction: column;
  gap: 0.15rem;
  height: auto;
  padding: 0.45rem 0.3rem 0.3rem;
  font-size: 0.8rem;
}

button[aria-pressed="true"] {
  border-color: var(--candle);
  background: #3b2a24;
  color: var(--candle);
}

button svg { width: 100%; height: 1.9rem; }
