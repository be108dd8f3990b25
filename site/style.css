@import "stet/look";

@palette { color: #8b6cff }

:root {
  --font-size: 14px;
  --spacing: 3.5px;

  --well: #0d0b18;
  --panel: #161326;
  --rule: #2b2745;
  --over: #ff5c70;
  --limit: #ffffff;

  --head-width: 232px;
  --lane-margin: 14px;
  --graph-height: 108px;
}

body { background: var(--well); }

.app { display: grid; grid-template-rows: auto 1fr auto auto; height: 100dvh; outline: none; }

.bar {
  display: flex;
  flex-wrap: wrap;
  gap: 6px 20px;
  align-items: center;
  justify-content: space-between;
  padding: 6px 12px;
  border-bottom: 1px solid var(--rule);
  background: var(--panel);
}

.timeline-row {
  display: grid;
  grid-template-columns: var(--head-width) minmax(0, 1fr);
  padding-right: var(--lane-margin);
}

/* The arrows of a number field would take up most of its room. */
input[type=number] { appearance: textfield; font-variant-numeric: tabular-nums; }
input::-webkit-inner-spin-button { display: none; }
