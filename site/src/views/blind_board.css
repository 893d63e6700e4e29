.board { width: 42rem; }
.board::backdrop { background: rgb(8 5 16 / 0.7); }
header { display: flex; align-items: center; justify-content: space-between; }
h2 { margin: 0; font: 700 1.6rem var(--font-heading); }
p { margin: 0.3rem 0 0.8rem; font-size: 0.9rem; }
.numbers { display: grid; grid-template-columns: repeat(10, minmax(0, 1fr)); gap: 0.4rem; }
.tile { flex-direction: column; gap: 0.2rem; height: 2.7rem; padding: 0; font-weight: 600; }
.tile[aria-current="true"] { box-shadow: 0 0 0 2px var(--panel), 0 0 0 4px var(--candle); }
button.tile.won, button.tile.won:hover { background: var(--ribbon); color: var(--night); }

.pumpkins { display: flex; gap: 2px; }
.pumpkins span { width: 7px; height: 7px; border: 1px solid; border-radius: 50%; opacity: 0.4; }
.pumpkins .used { border-color: #f58a1f; background: #f58a1f; opacity: 1; }
.won .pumpkins .used { border-color: var(--night); background: var(--night); }

@media (max-width: 42rem) {
  .numbers { grid-template-columns: repeat(5, minmax(0, 1fr)); }
}
