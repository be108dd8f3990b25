.transport { display: flex; flex-wrap: wrap; gap: 2px; align-items: center; }
.play { border-radius: 50%; margin: 0 2px; }
.play :global(svg) { fill: currentColor; }

label { display: flex; gap: 6px; align-items: center; margin-left: 10px; font-weight: normal; }
input { width: 3.6rem; text-align: right; }
select { width: auto; }

#time {
  width: 3.8rem;
  text-align: center;
  font-variant-numeric: tabular-nums;
  white-space: nowrap;
}

@media (width < 600px) {
  .transport { flex: 1; justify-content: space-between; }
  label { margin-left: 0; }
  label span, #time { display: none; }
}
