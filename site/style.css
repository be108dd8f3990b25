@import "stet/look";

@palette { color: #8b6cff }

:root {
  --font-size: 14px;
  --spacing: 3.5px;

  --well: #0d0b18;
  --panel: #161326;
  --rule: #2b2745;
  --over: #ff5c70;
  --limit: #ffffff;
  --short: #ffd84a;

  --head-width: 218px;
  --trimmer-width: 14px;
  --lane-margin: 18px;
  --graph-height: 108px;
}

.app.dark {
  --background: var(--panel);
  --card: var(--panel);
  --popover: #211c3a;
  --secondary: #2b2549;
  --muted: #241f42;
  --accent: #332c57;
  --border: var(--rule);
  --muted-foreground: #aba5cc;
}

body { background: var(--well); }

.app {
  display: grid;
  grid-template:
    "toolbar  toolbar" auto
    "stage    inspector" minmax(200px, 1fr)
    "splitter inspector" auto
    "bar      inspector" auto
    "timeline inspector" minmax(0, auto) / minmax(0, 1fr) 312px;
  height: 100dvh;
  outline: none;
}

.toolbar { grid-area: toolbar; }
.stage { grid-area: stage; }
.splitter { grid-area: splitter; }
.timeline { grid-area: timeline; }
.inspector { grid-area: inspector; }

.bar {
  grid-area: bar;
  display: flex;
  flex-wrap: wrap;
  gap: 6px 20px;
  align-items: center;
  justify-content: space-between;
  padding: 1px 12px 6px;
  border-bottom: 1px solid var(--rule);
  background: var(--panel);
}

/* The gap is for the trimmer of a clip that starts on the first frame. */
.timeline-row {
  display: grid;
  grid-template-columns: var(--head-width) minmax(0, 1fr);
  column-gap: var(--trimmer-width);
  padding-right: var(--lane-margin);
}

/* extra/sortable draws each track as a card with a grip. Here it's a plain row under its grip. */
.tracks { gap: 0; }
.tracks > li { position: relative; display: block; padding: 0; border: 0; border-radius: 0; }

.tracks > li > button {
  position: absolute;
  top: 4px;
  left: 0;
  z-index: 1;
  width: 26px;
  min-width: 0;
}

/* The arrows of a number field would take up most of its room. */
input[type=number] { appearance: textfield; font-variant-numeric: tabular-nums; }
input::-webkit-inner-spin-button { display: none; }

.setting {
  display: grid;
  grid-template-columns: 4.9rem minmax(0, 1fr) 3.9rem;
  gap: 8px;
  align-items: center;
  min-height: 30px;
}

.setting > input { width: 100%; min-width: 0; }
.setting [type=number] { padding-inline: 6px; text-align: right; }

/* A range has its two numbers under its slider. */
.setting.range { grid-template-columns: 4.9rem minmax(0, 1fr); row-gap: 2px; padding: 4px 0; }

.ends {
  display: flex;
  grid-column: 2;
  gap: 5px;
  align-items: center;
  color: var(--muted-foreground);
  font-size: 12px;
  white-space: nowrap;
}

.ends > input { flex: 0 1 2.8rem; min-width: 0; color: var(--foreground); font-size: 14px; }

.settings { display: grid; gap: 6px; }
.settings h3 { margin: 10px 0 0; font-size: 1rem; }
.hint { margin: 0; color: var(--muted-foreground); font-size: 12px; line-height: 1.4; }

/* On a narrow screen the page scrolls, and the phones stay in sight above whatever is being edited.
   */
@media (width < 900px) {
  .app {
    grid-template: "toolbar" "stage" "bar" "timeline" "inspector" / minmax(0, 1fr);
    align-content: start;
    height: auto;
    min-height: 100dvh;
  }

  .bar { padding-top: 6px; }
}

@media (width < 600px) {
  :root { --head-width: 148px; }
  .tracks > li > button { left: -5px; }
}
