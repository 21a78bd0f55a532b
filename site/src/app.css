main {
  display: grid;
  grid-template-columns: minmax(0, 1fr) 360px;
  gap: 12px;
  max-width: 1680px;
  margin: 0 auto;
  padding: 14px clamp(8px, 2vw, 24px) 32px;

  /* Bars and swatches are backgrounds, and so is the brush, which would otherwise print white. */
  print-color-adjust: exact;
}

.charts, .breakdowns { display: flex; flex-direction: column; gap: 12px }
#charts { flex: 1 }

@media (width < 1240px) {
  main { grid-template-columns: minmax(0, 1fr) }
}

@media (720px <= width < 1240px) {
  .breakdowns { display: grid; grid-template: auto 1fr / 1fr 1fr }
  .breakdowns :global(#ranking) { grid-area: 1 / 2 / 3 }
}

/* A flex column doesn't grow when a lane moves on to the next sheet, so its panels would overlap. */
@media print {
  .charts { display: block }
  .charts :global(.panel) { margin-bottom: 12px }
}
