section { flex: 1 }
.legend { display: flex; flex-wrap: wrap; gap: 2px 14px; margin-left: auto }

.dashes {
  display: inline-block;
  width: 20px;
  margin-right: 6px;
  border-top: 1px dashed var(--foreground);
  vertical-align: middle;
}

.heading { color: var(--muted-foreground); font-size: 12px }
.missed { min-height: 0; padding-block: 0; font-size: 12px; font-weight: 600; line-height: 18px }
#moment strong { color: var(--foreground); font-size: 13px }

button.name { margin-left: -8px; padding: 0 0 0 8px; border-radius: 6px }
button.name:hover { background: var(--muted) }
.name strong { display: flex; align-items: center; gap: 2px; margin-left: -4px; white-space: nowrap }
.name :global(svg) { color: var(--muted-foreground); transition: rotate 150ms }
.name[aria-expanded="true"] :global(svg) { rotate: 90deg }
.service:has([aria-expanded="true"]) { --plot-height: 110px }
.left-out :global(.plot) { opacity: 0.5 }

.incident { margin-top: 6px; padding: 5px 10px; border-radius: 6px; background: var(--muted) }
.incident strong { color: var(--foreground) }
