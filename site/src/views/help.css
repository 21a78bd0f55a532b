.help { width: min(640px, 100vw - 24px); max-width: none }
header { display: flex; align-items: center; justify-content: space-between }
ul { display: grid; gap: 6px; padding-left: 1.2em }

svg { width: 100%; fill: var(--foreground); font-size: 13px }
.calm { fill: var(--calm-fill); stroke: var(--calm-line) }
.over { fill: var(--microwave) }
.dashed { stroke: var(--foreground); stroke-dasharray: 4 4 }
.dotted { stroke: var(--foreground); stroke-dasharray: 1 3 }
