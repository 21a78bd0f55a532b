.segments { display: flex }
.total { display: flex; flex-direction: inherit; min-width: 2px; min-height: 2px }

/* A small part is kept visible, but all five that a bar can have must fit in it. */
.segment { min-width: min(2px, 20%); min-height: min(2px, 20%) }
.filled { background: var(--link) }

.link-row {
  display: grid;
  grid-template-columns: 9.5em 1fr 6em;
  align-items: center;
  gap: 8px;
  min-height: 25px;
  font-size: 13px;
}

.link-row label { margin: 0; font-size: inherit }
.link-row .segments { height: 10px; overflow: hidden; border-radius: 3px; background: var(--muted) }
.minutes { text-align: right }
.link-row + .hint { margin-top: 10px }

.hours { display: flex; height: 72px; border-bottom: 1px solid var(--input) }

.hours button {
  flex: 1;
  flex-direction: column-reverse;
  align-items: stretch;
  justify-content: flex-start;
  gap: 0;
  min-width: 0;
  padding: 0 1px;
  border-radius: 0;
}

.hours button:hover { background: var(--secondary) }

.hours button[aria-pressed="true"] {
  background: var(--selected);
  box-shadow: 0 3px var(--primary-text);
}

.filtered button[aria-pressed="false"] .segment { opacity: 0.35 }
.hour-labels { display: grid; grid-template-columns: repeat(4, 1fr); margin-top: 4px; font-size: 11px }
