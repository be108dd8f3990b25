#graph { position: relative; height: var(--graph-height); }

/* The drawing is flipped, so that its counts grow upward. */
svg { display: block; width: 100%; height: 100%; scale: 1 -1; }
polygon, polyline { vector-effect: non-scaling-stroke; }
polyline { fill: none; stroke: #cfc9ee; stroke-width: 1.25; }
rect.crowded { fill: var(--over); opacity: 0.11; }
g.original { opacity: 0.25; }
g.lighter polygon { stroke: var(--well); stroke-width: 0.5; }

.limit-line { position: absolute; left: 0; right: 0; border-top: 1.5px dashed var(--limit); }

.limit-tag {
  position: absolute;
  top: -11px;
  right: 0;
  padding: 0 8px;
  border-radius: 10px;
  background: var(--limit);
  color: var(--well);
  font-size: 12px;
  font-weight: 700;
  line-height: 20px;
  cursor: ns-resize;
}

.needed-line { position: absolute; left: 0; right: 0; border-top: 1.5px dotted var(--short); }

/* This stands on its line, so that it's in sight however little is needed. */
.needed-line span {
  position: absolute;
  bottom: 2px;
  left: 4px;
  padding: 0 4px;
  border-radius: 4px;
  background: color-mix(in srgb, var(--well) 80%, transparent);
  color: var(--short);
  font-size: 11px;
  font-weight: 700;
  line-height: 13px;
}

.dot {
  position: absolute;
  width: 9px;
  height: 9px;
  border: 2px solid var(--well);
  border-radius: 50%;
  background: white;
  translate: -50% 50%;
  pointer-events: none;
}

.figures { display: grid; align-content: center; gap: 3px; margin: 0; padding: 0 12px; }
.figures > div { display: flex; gap: 6px; align-items: center; justify-content: space-between; }

dt {
  display: flex;
  gap: 7px;
  align-items: center;
  color: var(--muted-foreground);
  font-weight: normal;
}

dd { margin: 0; font-weight: 700; font-variant-numeric: tabular-nums; }

.swatch { width: 14px; height: 10px; border-radius: 2px; }
.swatch.original { border-top: 1.5px solid #cfc9ee; background: rgb(177 140 255 / 0.25); }
.swatch.lighter { background: linear-gradient(#ff6fae 50%, #ffc83d 0); }
.swatch.crowded { background: rgb(255 92 112 / 0.3); }

@media (width < 600px) {
  .figures { padding: 0 8px; font-size: 12px; }
  .swatch { display: none; }
  .needed-line span { font-size: 10px; }
  .limit-tag { padding: 0 5px; font-size: 10px; }
}
