section { flex: 1 }
header button { margin-left: auto }

.ranks { max-height: 382px }
.ranks :global(td:first-child) { width: 100% }

.bar {
  display: block;
  min-width: 2px;
  height: 4px;
  margin-top: 1px;
  border-radius: 2px;
  background: var(--link);
}

.hint { margin: 6px 0; font-size: 12px }
.out-of-view { display: grid; gap: 6px; font-size: 13px }
.out-of-view p { margin: 0 }
