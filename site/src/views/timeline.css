.timeline {
  position: relative;
  flex: 1 1 23rem;
  min-width: 0;
  display: flex;
  align-items: center;
  gap: 0.9rem;
  padding: 0.6rem 0.9rem;
}

.days { flex: 1; min-width: 0; }
input { display: block; width: 100%; margin: 0; }

/* Each number is centered under the place where the slider's thumb stops. */
ol { display: flex; justify-content: space-between; margin: 0; padding: 0; list-style: none; }

li {
  width: 1rem;
  display: flex;
  justify-content: center;
  font-size: 0.75rem;
  color: var(--muted-foreground);
}

output {
  width: 5.6rem;
  text-align: end;
  font: 600 1.05rem var(--font-heading);
  white-space: nowrap;
}

/* The reason takes the numbers' place, so that nothing moves when the days shut or open. */
.shut ol { visibility: hidden; }
.shut output { align-self: start; }

.shut p {
  position: absolute;
  inset: auto 0.5rem 0.6rem 3.8rem;
  margin: 0;
  font-size: min(0.8rem, 3.2vw);
  color: var(--candle);
}
