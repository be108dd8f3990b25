.choices { display: grid; grid-template-columns: repeat(7, minmax(0, 1fr)); gap: 3px; }
.choices button { height: 34px; padding: 0; }
.choices [aria-pressed=true] { box-shadow: inset 0 0 0 1.5px var(--hue); color: var(--hue); }

.palette-dot {
  display: grid;
  grid-template-columns: 1fr 1fr;
  width: 20px;
  height: 20px;
  overflow: hidden;
  border-radius: 50%;
}
