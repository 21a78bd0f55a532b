@import "stet/look";

@palette { color: #0f766e; gray: cool }

/* A chart is calm while it's within target. Strong colors always mean minutes over target, and say
   which link the stalest system uses. */
:root {
  --font-size: 14px;
  --radius: 8px;
  --panel-inset: 18px;
  --page: light-dark(#f1f4f5, #0c1215);
  --panel: light-dark(#ffffff, #141c21);
  --calm-fill: light-dark(#d7e6e7, #20343a);
  --calm-line: light-dark(#4d7d82, #6fa3a8);
  --fiber: light-dark(#e0364f, #ff6478);
  --microwave: light-dark(#7c4ddb, #a98bff);
  --trunk: light-dark(#1d74e0, #57a5ff);
  --vpn: light-dark(#d97a06, #f7b042);
  --plan: light-dark(#047a36, #5be38f);
}

.via-fiber { --link: var(--fiber) }
.via-microwave { --link: var(--microwave) }
.via-trunk { --link: var(--trunk) }
.via-vpn { --link: var(--vpn) }

html, body { background: var(--page); font-variant-numeric: tabular-nums }

.panel {
  min-width: 0;
  padding: 12px var(--panel-inset);
  border: 1px solid var(--border);
  border-radius: 12px;
  background: var(--panel);
}

.panel > header {
  display: flex;
  flex-wrap: wrap;
  align-items: center;
  gap: 4px 12px;
  min-height: 28px;
  margin-bottom: 8px;
}

.panel h2 { margin: 0; font-size: 15px }
.hint { margin: 0; color: var(--muted-foreground); font-size: 12.5px }

.swatch {
  display: inline-block;
  flex: none;
  width: 9px;
  height: 9px;
  margin-right: 6px;
  border-radius: 2px;
  background: var(--link);
}

/* Services and systems share these columns, so that their charts line up. */
.lane {
  display: grid;
  grid-template-columns: 196px minmax(0, 1fr) 156px;
  column-gap: 14px;
  border-bottom: 1px solid var(--border);
}

.lane > .name {
  display: grid;
  grid-template-columns: 1fr auto;
  align-content: center;
  align-items: center;
  gap: 0 6px;
  text-align: left;
}

.lane > .readout { display: grid; align-content: center }
.lane small { grid-column: 1 / -1; color: var(--muted-foreground); font-size: 12px }

/* What would have happened with a plan. Nothing that really happened has this color. */
.planned { color: var(--plan); font-style: italic }

/* Minutes that are out of view keep their room in every bar, and are hatched. */
.hatched {
  background: repeating-linear-gradient(135deg, var(--muted-foreground) 0 1px, var(--secondary) 1px 4px);
}

.panel .compact { --row-background: var(--panel); border: 0; border-radius: 0; font-size: 13px }
.panel .compact :is(td, th) { height: 33px; padding-block: 0; padding-inline: 6px }
.panel .listing { --row-background: var(--panel); margin-bottom: 10px }

/* No chart is split between two sheets of paper. */
.lane, #week-chart, #links, #hours { break-inside: avoid }

/* On a phone, a lane's chart goes under its words, and gets the whole width. */
@media (width < 720px) {
  :root { --panel-inset: 14px }
  .lane { grid-template-columns: minmax(0, 1fr) 128px; gap: 4px 6px; padding-top: 8px }
  .lane > :nth-child(2) { grid-area: 2 / 1 / 3 / 3 }
  .lane small { font-size: 11px; white-space: nowrap }
  .lane > :nth-child(3) { text-align: right }
  .lane > .name { grid-template-columns: auto 1fr; justify-items: start }
}
