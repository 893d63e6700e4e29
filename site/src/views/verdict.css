.scale {
  position: relative;
  height: 0.5rem;
  margin: 0.6rem 0;
  border-radius: 1rem;
  background: var(--edge);
}

.filled {
  height: 100%;
  border-radius: inherit;
  background: var(--candle);
  transition: width 150ms;
}

.goal {
  position: absolute;
  top: 50%;
  display: grid;
  place-items: center;
  width: 1.55rem;
  height: 1.55rem;
  translate: -50% -50%;
  border: 2px solid var(--ribbon);
  border-radius: 50%;
  background: var(--night);
  font-size: 0.7rem;
  font-weight: 700;
}

.goal.reached { background: var(--ribbon); color: var(--night); }
.choices { display: flex; gap: 0.5rem; }
.choices button { justify-content: center; min-height: 2.6rem; }
.choices .primary { flex: 1; font-weight: 600; }

.verdict { width: 21rem; text-align: center; }
.verdict h2 { margin: 0; font: 700 1.6rem var(--font-heading); }
.verdict p { margin: 0.6rem 0; }
.remark { font: italic 1.1rem/1.35 var(--font-heading); }

.prize {
  width: 6.5rem;
  margin: 0 auto 0.5rem;
  animation: pin 600ms cubic-bezier(0.2, 1.6, 0.5, 1);
}

ul {
  display: flex;
  justify-content: center;
  gap: 1.2rem;
  margin: 0.8rem 0;
  padding: 0;
  list-style: none;
}

li { margin: 0; }
b { color: var(--candle); }
footer { display: flex; justify-content: center; gap: 0.5rem; margin-top: 1rem; }
footer button { flex: 1; justify-content: center; min-height: 2.4rem; font-size: 0.95rem; }

/* On a wide screen, the verdict stands aside so that the pumpkin can still be seen. */
@media (min-width: 70rem) {
  .verdict { margin-inline-end: max(1.25rem, 50vw - 42rem); }
}

@keyframes pin { from { transform: scale(0.2) rotate(-40deg); opacity: 0; } }
@media (prefers-reduced-motion) { .prize { animation: none; } }
