.stage {
  container-type: size;
  display: grid;
  grid-template-columns: 1fr 1fr;
  gap: 9px 20px;
  align-content: safe center;
  height: 100%;
  overflow: hidden auto;
  background: radial-gradient(ellipse at 50% 60%, #1d1838, var(--well) 75%);
}

.stage > :global(#verdict) { grid-column: 1 / -1; padding: 0 8px 3px; text-align: center; }
.stage > :global(#verdict) :global(strong:not(.shortage)) { color: var(--foreground); }

/* A phone is as large as fits both beside the other and under its caption. */
figure { width: min(50cqw - 28px, (100cqh - 96px) * 16 / 9 + 32px); margin: 0; }
figure:first-child { justify-self: end; }

figcaption {
  container-type: inline-size;
  display: flex;
  gap: 10px;
  align-items: center;
  height: 32px;
  padding: 0 12px;
  white-space: nowrap;
}

h2 { margin: 0; font-size: 1.05rem; }
.alive { margin-right: auto; font-size: 1rem; font-variant-numeric: tabular-nums; }
.alive strong { color: var(--foreground); }

.phone {
  position: relative;
  padding: 7px 12px 7px 20px;
  border-radius: 22px;
  background: #05040a;
  box-shadow: 0 0 0 1.5px #443e63, 0 10px 24px rgb(0 0 0 / 0.5);
}

.over .phone { box-shadow: 0 0 0 1.5px var(--over), 0 0 26px rgb(255 92 112 / 0.3); }

/* This is the phone's camera. */
.phone::before {
  content: "";
  position: absolute;
  inset: calc(50% - 3px) auto auto 7px;
  width: 6px;
  height: 6px;
  border-radius: 50%;
  background: #2c2848;
}

.screen { position: relative; aspect-ratio: 16 / 9; }

.screen > canvas, .screen > :global(svg) {
  position: absolute;
  inset: 0;
  width: 100%;
  height: 100%;
  border-radius: 13px;
}

.ghosts[aria-pressed=true] { background: white; color: var(--well); }

@container (width < 410px) {
  .ghosts span { display: none; }
}

@media (width < 900px) {
  .stage { container-type: inline-size; gap: 8px; height: auto; padding: 4px 0 8px; }
  figure { width: calc(50cqw - 10px); }
}

@media (width < 900px) and (height > 600px) {
  .stage { position: sticky; top: 0; z-index: 4; }
}

@media (width < 600px) {
  figcaption { gap: 5px; padding: 0 2px; }
  h2, .alive { font-size: 13px; }
  .badge { display: none; }
  .over .alive strong { color: var(--over); }
  .phone { padding: 3px; border-radius: 16px; }
  .phone::before { display: none; }
}
