.help { width: min(54rem, 100vw - 24px); max-width: none; }

.sides {
  display: grid;
  grid-template-columns: repeat(auto-fit, minmax(min(20rem, 100%), 1fr));
  gap: 16px 40px;
}

.sides > div { outline: none; }
h2 { margin: 0 0 12px; }
h3 { margin: 16px 0 4px; font-size: 1rem; }
p { margin: 0; color: var(--muted-foreground); }
.hint { margin-top: 10px; }
