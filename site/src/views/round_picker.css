nav { display: flex; flex-wrap: wrap; gap: 0.5rem; margin-inline-start: auto; }
button[aria-current="true"] { box-shadow: 0 0 0 2px var(--night), 0 0 0 4px var(--candle); }
.named { height: 2.2rem; min-height: 0; border-radius: 2rem; }

.number {
  justify-content: center;
  width: 2.2rem;
  height: 2.2rem;
  min-height: 0;
  padding: 0;
  border-radius: 50%;
  font-weight: 600;
}

button.number.won { border-color: transparent; background: var(--ribbon); color: var(--night); }

@media (max-width: 42rem) {
  nav { justify-content: space-between; gap: 0.5rem 0.2rem; }
  .named { flex: 1 0 45%; justify-content: center; }
}
