.inspector {
  overflow: hidden auto;
  padding: 12px;
  border-left: 1px solid var(--rule);
  background: var(--panel);
}

.contents { display: grid; grid-template-columns: minmax(0, 1fr); gap: 10px; }

.heading { display: flex; gap: 2px; align-items: center; }

.heading::before {
  content: "";
  flex: none;
  width: 5px;
  height: 26px;
  margin-right: 6px;
  border-radius: 3px;
  background: var(--hue);
}

.heading input { flex: 1; min-width: 0; font-size: 1.05rem; font-weight: 700; }

.importance { display: flex; align-items: center; justify-content: space-between; }
.importance button { width: 34px; }
.importance [aria-pressed=true] { background: var(--hue); color: var(--well); font-weight: 700; }

.minimum :global(.setting) { grid-template-columns: auto minmax(0, 1fr) 3.2rem auto; gap: 6px; }
.minimum :global(.setting) > :global(:first-child) { font-weight: 600; }
.lowest { display: flex; align-items: center; justify-content: space-between; min-height: 26px; }
.lowest .is-short { color: var(--short); font-weight: 700; }

.contents > :global([role=tabpanel]) { padding: 0; }

@media (width < 900px) {
  .inspector { min-height: 32rem; border-left: 0; }
}
