.portraits { display: grid; gap: 0.6rem; }

.portrait {
  position: relative;
  display: block;
  width: 100%;
  padding: 0;
  overflow: hidden;
  border: 2px solid var(--edge);
  border-radius: var(--radius);
  background: #191328;
}

.portrait:hover, .portrait[aria-pressed="true"] { border-color: #a9844a; }
canvas { display: block; width: 100%; }

.day, .mark, .whose {
  position: absolute;
  top: 0.3rem;
  font: 600 1rem var(--font-heading);
  text-shadow: 0 1px 3px black;
}

.day { left: 0.6rem; }
.whose { inset: auto 0 0.1rem; text-align: center; }
.mark { right: 0.6rem; color: var(--candle); font-variant-numeric: lining-nums tabular-nums; }

.legend {
  display: flex;
  justify-content: center;
  gap: 1rem;
  margin: 0;
  padding: 0;
  list-style: none;
  font-size: 0.8rem;
  color: var(--muted-foreground);
}

.legend li { margin: 0; }

.legend span {
  display: inline-block;
  width: 0.7em;
  height: 0.7em;
  margin-inline-end: 0.4em;
  border-radius: 50%;
}

@media (max-width: 42rem) {
  .portraits { display: flex; justify-content: center; gap: 0.4rem; }
  .portrait { flex: 1; max-width: 13rem; margin-inline: auto; }
  .day, .mark, .whose { font-size: 0.8rem; }
}
