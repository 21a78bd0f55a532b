main {
  display: grid;
  grid-template-columns: minmax(0, 1fr) 360px;
  gap: 12px;
  max-width: 1680px;
  margin: 0 auto;
  padding: 14px clamp(8px, 2vw, 24px) 32px;
}

.charts, .breakdowns { display: flex; flex-direction: column; gap: 12px }

header { grid-column: 1 / -1; display: flex; flex-wrap: wrap; align-items: center; gap: 8px 12px }
hgroup { flex: 1 1 240px }
h1 { margin: 0; font-size: 20px; letter-spacing: -0.02em }

.logo {
  display: grid;
  place-items: center;
  width: 40px;
  height: 40px;
  border-radius: 10px;
  background: var(--primary);
  color: var(--primary-foreground);
  font-size: 20px;
}
