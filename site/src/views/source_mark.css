.source-mark { position: absolute; inset: 0; }

/* The outline would get in the way of comparing the phones, so it only shows when it's wanted. */
svg {
  width: 100%;
  height: 100%;
  opacity: 0;
  visibility: hidden;
  transition: opacity 0.15s, visibility 0.15s;
}

.source-mark:is(:hover, :focus-within, .is-being-edited) svg { opacity: 1; visibility: visible; }
rect, path { fill: none; stroke: white; stroke-width: 1.2; stroke-dasharray: 4 3; }
path { fill: rgb(255 255 255 / 0.12); }

.pin {
  position: absolute;
  width: 18px;
  height: 18px;
  margin: -9px;
  border: 2px solid white;
  border-radius: 50%;
  background: radial-gradient(var(--hue) 3px, rgb(0 0 0 / 0.55) 4px);
  cursor: move;
}
