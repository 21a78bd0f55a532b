.systems {
  --plot-height: 50px;
  margin: 0 calc(-1 * var(--panel-inset));
  padding: 0 var(--panel-inset) 8px;
  border-bottom: 1px solid var(--border);
  background: color-mix(in srgb, var(--page) 65%, var(--panel));
}

.name { padding-left: 16px }
.hint { margin-top: 8px }
.readout > span { display: flex; align-items: center; gap: 6px; white-space: nowrap }

.crossings { display: block; width: 100%; height: 16px; margin-top: 6px }
path { vector-effect: non-scaling-stroke }
.arrived { stroke: var(--calm-line); stroke-width: 0.8 }
.failed { stroke: var(--destructive); stroke-width: 2.5 }

@media (width < 720px) {
  .readout { justify-content: end; justify-items: end }
}
