main {
  display: grid;
  grid-template-columns: minmax(0, 1fr) 360px;
  gap: 12px;
  max-width: 1680px;
  margin: 0 auto;
  padding: 14px clamp(8px, 2vw, 24px) 32px;
}

.charts, .breakdowns { display: flex; flex-direction: column; gap: 12px }
