.timeline {
  max-height: 46dvh;
  overflow: hidden auto;
  background: var(--panel);
  user-select: none;
}

.timeline.sized { height: var(--height); max-height: 100%; }

.splitter {
  border-top: 1px solid var(--rule);
  background: var(--panel);
  cursor: row-resize;
  touch-action: none;
}

.splitter::after {
  content: "";
  display: block;
  width: 36px;
  height: 3px;
  margin: 2px auto 0;
  border-radius: 2px;
  background: #453f6b;
}

.splitter:is(:hover, :focus-visible, .dragging)::after { background: var(--primary); }

.sheet { position: relative; min-height: 100%; }

/* The graph stays in sight while the tracks scroll under it. */
.overview {
  position: sticky;
  top: 0;
  z-index: 2;
  border-bottom: 1px solid var(--rule);
  background: var(--panel);
}

.summary { display: grid; grid-template-rows: 24px 1fr; }
h2 { margin: 0; padding: 0 12px; font-size: 1rem; line-height: 32px; }

#scrubber {
  background: var(--well);
  box-shadow: calc(-1 * var(--trimmer-width)) 0 var(--well);
  cursor: ew-resize;
  touch-action: none;
}

.ruler {
  display: flex;
  height: 24px;
  background: var(--panel);
  box-shadow: calc(-1 * var(--trimmer-width)) 0 var(--panel);
}

.ruler span {
  flex: 1;
  padding-left: 7px;
  border-left: 1px solid #57517d;
  background:
    linear-gradient(90deg, transparent calc(100% - 1px), #3b365c 0) bottom / 16.667% 5px repeat-x;
  color: var(--muted-foreground);
  font-size: 11px;
  line-height: 20px;
  white-space: nowrap;
}

.playhead-lane {
  position: absolute;
  inset: 0 var(--lane-margin) 0 calc(var(--head-width) + var(--trimmer-width));
  z-index: 3;
  pointer-events: none;
}

.playhead { position: absolute; top: 0; bottom: 0; width: 1px; background: white; }

.playhead::before {
  content: "";
  position: absolute;
  left: -5px;
  width: 11px;
  height: 14px;
  background: white;
  clip-path: polygon(0 0, 100% 0, 100% 60%, 50% 100%, 0 60%);
}

@media (width < 900px) {
  .timeline, .timeline.sized { height: auto; max-height: none; isolation: isolate; }
  .splitter { display: none; }
}

@media (width < 600px) {
  h2 { padding: 0 8px; font-size: 12px; }
  .ruler span { padding-left: 2px; overflow: hidden; }
}
