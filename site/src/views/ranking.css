section { flex: 1 }
header h2 { flex: auto }

.ranks { max-height: 382px }
.ranks :global(td:first-child) { width: 100% }

/* The names and headings wrap where they must, so that no figure or button is scrolled away. */
.panel .ranks :global(:is(td:first-child, th, th *)) { white-space: normal; line-height: 1.15 }
.panel .ranks :global(:is(td, th)) { padding: 3px 2px }
.panel .ranks:has(:global(.planned)) { max-height: none; font-size: 12.5px }

.buttons { display: flex; justify-content: end }

.bar {
  display: block;
  min-width: 2px;
  height: 4px;
  margin-top: 1px;
  border-radius: 2px;
  background: var(--link);
}

.hint { margin: 6px 0; font-size: 12px }
.out-of-view { display: grid; gap: 6px; font-size: 13px }
.out-of-view p { margin: 0 }
.out-of-view .planned { white-space: nowrap }
