.track {
  --lane: var(--well);
  --trimmer-strength: 42%;
  height: 44px;
  border-bottom: 1px solid var(--rule);
}

.track.selected { --lane: #1a1630; --trimmer-strength: 80%; background: #241f42; }

.silent :global(.lane) > :global(*) { opacity: 0.35; }

.head { display: flex; align-items: center; min-width: 0; padding: 0 2px 0 24px; }

.name {
  display: grid;
  grid-template-columns: minmax(0, 1fr);
  gap: 0;
  flex: 1;
  min-width: 0;
  padding: 2px 4px;
  line-height: 1.3;
  text-align: left;
}

.name, .name[aria-pressed=true] { background: none; }
strong { overflow: hidden; text-overflow: ellipsis; white-space: nowrap; }

small {
  display: flex;
  gap: 8px;
  align-items: center;
  color: var(--muted-foreground);
  white-space: nowrap;
}

.cut { color: #ff8f9c; }
.is-short { color: var(--short); font-weight: 700; }

.pips { display: flex; gap: 2px; align-items: center; }
.pips i { width: 6px; height: 6px; border-radius: 50%; background: #453f6b; }
.pips .lit { background: var(--hue); }

@media (width < 600px) {
  .head { padding: 0 0 0 14px; font-size: 12px; }
  .pips { display: none; }
}
