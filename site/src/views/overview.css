/* The heading keeps its width, so that the chart can't move while it's being brushed. */
h2 { min-width: 12.5em }

.incidents { position: relative; height: 22px }

.incidents button {
  position: absolute;
  left: clamp(34px, var(--at), 100% - 34px);
  display: flex;
  align-items: center;
  gap: 3px;
  width: max-content;
  padding: 1px 8px 1px 6px;
  border-radius: 99px;
  background: var(--secondary);
  font-size: 11.5px;
  translate: -50%;
}

.incidents button:hover { background: var(--accent) }

#week-chart {
  position: relative;
  height: 78px;
  touch-action: pan-y;
  user-select: none;
}

/* The week has thousands of teeth, which needn't be painted again when the brush moves. */
#week-chart svg { display: block; width: 100%; height: 100%; will-change: transform }

.brush {
  border: 1.5px solid var(--primary-text);
  border-radius: 4px;
  background: color-mix(in srgb, var(--primary-text) 9%, transparent);
}

.brush::before, .brush::after {
  position: absolute;
  top: calc(50% - 13px);
  width: 7px;
  height: 26px;
  border-radius: 4px;
  background: var(--primary-text);
  content: "";
}

.brush::before { left: -5px }
.brush::after { right: -5px }

@media (width < 720px) {
  header .hint { order: 1; width: 100% }
  .incidents button { left: var(--at); gap: 0; padding: 3px }
  .incidents span { font-size: 0 }
}
