@import "stet/look";

@palette { color: #8b6cff }

:root {
  --font-size: 14px;
  --spacing: 3.5px;

  --well: #0d0b18;
  --panel: #161326;
  --rule: #2b2745;
  --over: #ff5c70;
  --limit: #ffffff;
}

body { background: var(--well); }

.app { height: 100dvh; }
