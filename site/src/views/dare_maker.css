.blind { display: flex; align-items: center; gap: 0.75rem; }
.blind label { margin: 0; }
input[readonly] { width: 100%; border-color: var(--edge); background: var(--panel); font-size: 0.8rem; }
button { justify-content: center; min-height: 2.6rem; font-weight: 600; }
