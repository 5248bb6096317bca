.week {
  display: grid;
  grid-template: ". hours" "days cells" ". caption" / auto minmax(0, 1fr);
  gap: 0.2rem 0.45rem;
  font-size: 0.7rem;
  color: var(--muted-foreground);
  font-variant-numeric: tabular-nums;
  user-select: none;
}

.hours { grid-area: hours; display: grid; grid-template-columns: repeat(8, 1fr); line-height: 1; }
.days { grid-area: days; display: grid; align-items: center; line-height: 1; }
.caption { grid-area: caption; margin: 0; font-size: 0.78rem; white-space: nowrap; overflow: hidden; text-overflow: ellipsis; }

/* The cells have borders and no gaps, so that a pointer's position scales exactly to an hour. */
.cells { grid-area: cells; cursor: crosshair; touch-action: none; border-radius: 4px; }
.cells:focus-visible { outline: 2px solid var(--ring); outline-offset: 2px; }
[role="row"] { display: grid; grid-template-columns: repeat(24, 1fr); }

[role="gridcell"] {
  position: relative;
  height: 1.25rem;
  border: 1px solid var(--card);
  border-radius: 4px;
}

[role="gridcell"]:hover,
[role="gridcell"][aria-selected="true"] { box-shadow: inset 0 0 0 1.5px var(--foreground); }

@media (pointer: coarse) {
  [role="gridcell"] { height: 1.6rem; }
}
