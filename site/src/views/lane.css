/* The shadow carries the lane's color across the gap before it. */
.lane {
  position: relative;
  background: var(--lane);
  box-shadow: calc(-1 * var(--trimmer-width)) 0 var(--lane);
}

.clip {
  position: absolute;
  top: 3px;
  bottom: 7px;
  padding: 5px 0 3px;
  background: color-mix(in srgb, var(--hue) 17%, transparent);
  box-shadow: inset 0 0 0 1px color-mix(in srgb, var(--hue) 45%, transparent);
  cursor: grab;
}

.clip:active { cursor: grabbing; }

/* The drawing is flipped, so that its rates grow upward. */
svg {
  display: block;
  width: 100%;
  height: 100%;
  overflow: visible;
  scale: 1 -1;
  pointer-events: none;
}

polygon { fill: var(--hue); opacity: 0.3; }
polyline { fill: none; stroke: var(--hue); stroke-width: 1.5; vector-effect: non-scaling-stroke; }

/* Trimmers are outside the clip, so that even a clip of one frame has both within reach. They're
   wide enough that a keyframe on the clip's edge leaves most of one uncovered. */
.trimmer {
  position: absolute;
  top: 3px;
  bottom: 7px;
  width: var(--trimmer-width);
  background: color-mix(in srgb, var(--hue) var(--trimmer-strength), var(--well));
  cursor: col-resize;
}

.trimmer::before {
  content: "";
  position: absolute;
  inset: 10px 6px;
  background: rgb(0 0 0 / 0.35);
}

.trimmer:hover { background: var(--hue); }
.trimmer-start { margin-left: calc(-1 * var(--trimmer-width)); border-radius: 5px 0 0 5px; }
.trimmer-end { border-radius: 0 5px 5px 0; }

.thinned {
  position: absolute;
  bottom: 1px;
  height: 3px;
  background: repeating-linear-gradient(90deg, var(--over) 0 4px, transparent 0 6px);
}

/* A bar with teeth, along the top. The bar keeps a single frame in sight. */
.short {
  position: absolute;
  top: 0;
  height: 8px;
  background:
    linear-gradient(var(--short) 3px, transparent 0),
    conic-gradient(from -40deg at bottom, var(--short) 80deg, transparent 0) 0 0 / 10px 100%;
  pointer-events: none;
}

/* This covers the same rates as the curve does. */
.keys { position: absolute; inset: 8px 0 10px; pointer-events: none; }

.keyframe {
  position: absolute;
  width: 12px;
  height: 12px;
  margin: 0 0 -6px -6px;
  outline: none;
  cursor: move;
  pointer-events: auto;
}

.keyframe::before {
  content: "";
  position: absolute;
  inset: 1px;
  border: 1.5px solid var(--well);
  background: var(--hue);
  rotate: 45deg;
}

.keyframe:is(:hover, :focus-visible, .chosen)::before { inset: 0; background: white; }
.keyframe.chosen { z-index: 1; }

.rate {
  position: absolute;
  left: 18px;
  padding: 0 4px;
  border-radius: 4px;
  background: white;
  color: var(--well);
  font-size: 11px;
  font-weight: 700;
  line-height: 13px;
  pointer-events: none;
}

.late .rate { left: auto; right: 18px; }
