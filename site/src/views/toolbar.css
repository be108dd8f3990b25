.toolbar {
  display: flex;
  gap: 4px;
  align-items: center;
  padding: 6px 12px;
  border-bottom: 1px solid var(--rule);
  background: var(--panel);
}

h1 {
  display: flex;
  gap: 8px;
  align-items: center;
  margin: 0 12px 0 0;
  font-size: 1.1rem;
  white-space: nowrap;
}

h1 :global(svg) { color: #ffc83d; }

select { width: auto; }
.preset-dot { width: 10px; height: 10px; border-radius: 50%; }
.file-buttons { display: flex; gap: 4px; }
.back { display: grid; padding-block: 3px; line-height: 1.25; white-space: normal; }

.title {
  flex: 1;
  min-width: 5rem;
  max-width: 16rem;
  margin: 0 auto;
  text-align: center;
  text-overflow: ellipsis;
}

.title:not(:hover, :focus) { border-color: transparent; background: none; }

@media (width < 1080px) {
  .word { display: none; }
}

@media (width < 900px) {
  .toolbar { flex-wrap: wrap; }
}

@media (width < 600px) {
  .toolbar { gap: 2px; justify-content: space-between; padding-inline: 8px; }
  h1 { flex: 0 0 52%; order: -2; margin: 0; font-size: 1rem; }
  .title { order: -1; flex: 0 0 calc(48% - 44px); text-align: right; }
  .toolbar > :global([aria-label=Help]) { order: -1; }
  .file-buttons { gap: 0; }
  .file-buttons > :global(.ghost) { padding-inline: 7px; }
}
