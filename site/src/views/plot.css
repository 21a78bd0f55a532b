.plot {
  position: relative;
  min-height: var(--plot-height, 58px);
  cursor: crosshair;
  touch-action: pan-y;
  user-select: none;
}

svg { position: absolute; inset: 0; width: 100%; height: 100%; will-change: transform }
path, line { vector-effect: non-scaling-stroke; stroke-linejoin: round; pointer-events: none }

.outline { fill: var(--calm-fill); stroke: var(--calm-line); stroke-width: 0.8 }
.excess { fill: var(--link); fill-opacity: 0.82; stroke: var(--link) }
.planned { fill: none; stroke: var(--plan); stroke-width: 1.25 }
.dense { stroke-width: 0.5 }
.target { stroke: var(--foreground); stroke-opacity: 0.6; stroke-dasharray: 4 4 }
.grid { stroke: var(--border) }

.cursor {
  position: absolute;
  top: 0;
  bottom: -1px;
  width: 1px;
  background: var(--foreground);
  pointer-events: none;
}

.cursor span {
  position: absolute;
  left: -4px;
  width: 9px;
  height: 9px;
  border: 1.5px solid var(--panel);
  border-radius: 50%;
  background: var(--foreground);
  translate: 0 50%;
}

.band { position: absolute; top: 0; bottom: 0; pointer-events: none }

.skipped { background: color-mix(in srgb, var(--page) 72%, transparent) }

.marquee {
  border-inline: 1px solid var(--primary-text);
  background: color-mix(in srgb, var(--primary-text) 16%, transparent);
}

.axis {
  position: relative;
  height: 18px;
  overflow: hidden;
  color: var(--muted-foreground);
  font-size: 11px;
  line-height: 18px;
}

.axis span { position: absolute; padding-left: 4px; border-left: 1px solid var(--border) }
.axis .midnight { color: var(--foreground); font-weight: 600 }

/* This keeps the cursor's dot whole, where it pokes above a chart at the top of a sheet. */
@media print {
  .plot { contain: size }
}
