.stage { position: relative; }
canvas { display: block; width: 100%; touch-action: none; }

.advice {
  position: absolute;
  inset: auto 0 0.6rem;
  width: fit-content;
  max-width: 96%;
  margin: auto;
  padding: 0.25rem 0.9rem;
  border-radius: 1rem;
  background: rgb(12 8 22 / 0.82);
  font-size: 0.9rem;
  text-align: center;
  pointer-events: none;
}

.pinned { position: absolute; top: 3%; left: 3%; width: 9%; rotate: -8deg; pointer-events: none; }

@media (max-width: 42rem) {
  .advice { bottom: 0.25rem; padding-block: 0.1rem; font-size: 0.78rem; }
}
