.blind { display: flex; align-items: last baseline; gap: 0.75rem; }
.blind label { margin: 0; }
button { justify-content: center; min-height: 2.6rem; font-weight: 600; }
