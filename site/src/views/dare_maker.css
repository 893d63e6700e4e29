input { width: 100%; border-color: var(--edge); background: var(--panel); font-size: 0.8rem; }
button { justify-content: center; min-height: 2.6rem; font-weight: 600; }
