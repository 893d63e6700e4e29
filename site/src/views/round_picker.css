nav { display: flex; flex-wrap: wrap; gap: 0.4rem; margin-inline-start: auto; }
button[aria-current="true"] { outline: 2px solid var(--candle); outline-offset: 2px; }
.number { justify-content: center; width: 2.2rem; height: 2.2rem; min-height: 0; padding: 0; border-radius: 50%; font-weight: 600; }
button.number.won { border-color: transparent; background: var(--ribbon); color: var(--night); }
