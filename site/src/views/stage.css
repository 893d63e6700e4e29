.stage { position: relative; }
canvas { display: block; width: 100%; touch-action: none; }

.advice {
  position: absolute;
  inset: auto 0 0.6rem;
  width: fit-content;
  max-width: 96%;
  margin: auto;
  padding: 0.25rem 0.9rem;
  border-radius: 1rem;
  background: rgb(12 8 22 / 0.82);
  font-size: 0.9rem;
  text-align: center;
  pointer-events: none;
}

.pinned { position: absolute; top: 3%; left: 3%; width: 9%; rotate: -8deg; pointer-events: none; }

@media (max-width: 42rem) {
  /* The picture's button has the right-hand corner. */
  .advice { inset: auto 3.5rem 0.25rem 0.25rem; padding: 0.1rem 0.5rem; font-size: 0.78rem; }
}
