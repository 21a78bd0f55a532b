.legend { display: flex; flex-wrap: wrap; gap: 2px 14px; margin-left: auto }

.dashes {
  display: inline-block;
  width: 20px;
  margin-right: 6px;
  border-top: 1px dashed var(--foreground);
  vertical-align: middle;
}

.heading { color: var(--muted-foreground); font-size: 12px }
.missed { font-weight: 600 }
#moment strong { color: var(--foreground); font-size: 13px }
