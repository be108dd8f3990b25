.limit { display: flex; flex: 1 1 16rem; gap: 10px; align-items: center; max-width: 30rem; }
strong { white-space: nowrap; }
.limit :global([type=range]) { flex: 1; min-width: 0; }
.limit :global([type=number]) { width: 4.2rem; font-weight: 700; text-align: right; }
