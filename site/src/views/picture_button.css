button { margin: 0.6rem 0.9rem 0.6rem auto; padding-inline: 0.6rem; font-size: 0.85rem; }

/* A phone has no height to spare for another row, so this stands in the stage's corner. */
@media (max-width: 42rem) {
  button {
    position: absolute;
    inset: auto 0 100% auto;
    flex-direction: column;
    gap: 0.1rem;
    width: 3rem;
    height: auto;
    margin: 0.25rem;
    padding: 0.2rem 0.1rem;
    font-size: 0.7rem;
    line-height: 1.1;
    white-space: normal;
  }
}
