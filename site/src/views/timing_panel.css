.key {
  display: grid;
  grid-template-columns: 14px 4rem 1fr 4rem auto;
  gap: 6px;
  align-items: center;
}

.key :global(input) { width: 100%; padding-inline: 6px; text-align: right; }
span { color: var(--muted-foreground); text-align: center; white-space: nowrap; }

i {
  width: 9px;
  height: 9px;
  margin-left: 2px;
  border: 1.5px solid var(--hue);
  background: var(--hue);
  rotate: 45deg;
}

.trimmed i { background: none; }
.chosen i { border-color: white; background: white; }
