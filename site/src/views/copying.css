input { width: 100%; border-color: var(--edge); background: var(--panel); font-size: 0.8rem; }
