.result { display: flex; gap: 0.5rem; }
.result button { flex: none; }
.next { flex: 1; justify-content: center; min-height: 2.4rem; font-weight: 600; }
