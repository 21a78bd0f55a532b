.scrubber { align-items: center; padding-top: 8px; border: 0 }
.buttons { display: flex; flex-wrap: wrap; gap: 6px }
button { min-width: 6.5em }

/* The slider overhangs the charts by half a thumb, so that the thumb is under their cursor. */
input { width: calc(100% + 16px); max-width: none; margin: 0 -8px }
.hint { font-size: 12px; line-height: 1.25 }
