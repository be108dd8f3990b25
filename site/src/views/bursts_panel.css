section { padding: 6px 0; border-top: 1px solid var(--rule); }
header { display: flex; align-items: center; justify-content: space-between; }
header h3 { margin: 0; }
