.plot {
  display: grid;
  grid-template: ". columns" 1.15rem "rows frame" auto "foot foot" auto / auto minmax(0, 1fr);
}

canvas {
  grid-area: frame;
  width: 100%;
  aspect-ratio: 1;
  box-shadow: 0 0 0 1px var(--border);
  cursor: crosshair;
  touch-action: pan-y;
}

canvas.zoomed { touch-action: none }

.overlay { position: relative; grid-area: frame; pointer-events: none }

.column-axis, .row-axis {
  position: relative;
  color: var(--muted-foreground);
  font: 11px / 1 var(--mono);
}

.column-axis { grid-area: columns }
.column-axis span { position: absolute; bottom: 5px; translate: -50% }
.row-axis { grid-area: rows }
.row-axis span { position: absolute; right: 5px; translate: 0 -50% }

.keys { display: none; grid-column: 1 / -1; margin: 0.6rem 0 0; font-size: 0.78rem }
canvas:focus-visible ~ .keys { display: block }

/* The zoom buttons place themselves just inside its bottom corner. */
.foot {
  position: relative;
  display: grid;
  grid-area: foot;
  align-items: center;
  min-height: 3.25rem;
  margin: 0 -0.5rem -0.6rem 0;
  padding: 0.5rem 8rem 0.4rem 0;
}
