section { flex: 1 }
.legend { display: flex; flex-wrap: wrap; gap: 2px 14px; margin-left: auto }

.dashes, .stroke {
  display: inline-block;
  width: 20px;
  margin-right: 6px;
  border-top: 1px dashed var(--foreground);
  vertical-align: middle;
}

.stroke { border-top: 2px solid }

.heading { color: var(--muted-foreground); font-size: 12px }
.missed { min-height: 0; padding-block: 0; font-size: 12px; font-weight: 600; line-height: 18px }
#moment strong { color: var(--foreground); font-size: 13px }

button.name { margin-left: -8px; padding: 0 0 0 8px; border-radius: 6px }
button.name:hover { background: var(--muted) }
.name strong { display: flex; align-items: center; gap: 2px; margin-left: -4px; white-space: nowrap }
.name :global(svg) { color: var(--muted-foreground); transition: rotate 150ms }
.name[aria-expanded="true"] :global(svg) { rotate: 90deg }
.service:has([aria-expanded="true"]) { --plot-height: 110px }
.left-out :global(.plot) { opacity: 0.5 }

/* The plan's figures have a row to themselves, under those of what happened. */
p.planned { margin: 0 0 4px; font-size: 11.5px; white-space: nowrap }
p.planned :global(svg) { width: 1em; height: 1em; margin-right: 2px; stroke-width: 2.75 }
.score { justify-self: start }
.loss { grid-column: -2 }

@media (width >= 720px) {
  .service:has(.score) { --plot-height: 68px; grid-template-rows: 1fr auto }
  .service:has(.score):has([aria-expanded="true"]) { --plot-height: 110px }
  .service:has(.score) :global(.plot) { grid-area: 1 / 2 / 3 }
}

@media (width < 720px) {
  p.planned { grid-row: 3; font-size: 11px }
  .loss { justify-self: end }
}

/* With their warning signs, the two don't fit side by side on a narrow phone. */
@media (width < 420px) {
  p.score { margin-bottom: -4px }
  p.loss { grid-row: 4 }
}

.incident { margin-top: 6px; padding: 5px 10px; border-radius: 6px; background: var(--muted) }
.incident strong { color: var(--foreground) }
