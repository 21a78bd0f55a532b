header { grid-column: 1 / -1; display: flex; flex-wrap: wrap; align-items: center; gap: 8px 12px }
hgroup { flex: 1 1 240px }
h1 { margin: 0; font-size: 20px; letter-spacing: -0.02em }

.logo {
  display: grid;
  place-items: center;
  width: 40px;
  height: 40px;
  border-radius: 10px;
  background: var(--primary);
  color: var(--primary-foreground);
  font-size: 20px;
}

.controls { display: flex; align-items: center; gap: 2px }
select { width: auto; margin-right: 8px }

/* The buttons' words take no room here, though a screen reader still has them. */
@media (width < 720px) {
  .controls { width: 100% }
  select { margin-right: auto }
  button { gap: 0 }
  button span { font-size: 0 }
}
