dl { display: grid; grid-template-columns: repeat(4, minmax(0, 1fr)); gap: 12px 16px; margin: 0 }
dd { min-height: 1lh; margin: 0 }

/* Nothing here wraps, or the chart below would jump while it's being brushed. */
dt, dd { overflow: hidden; text-overflow: ellipsis; white-space: nowrap }

.value { font-size: clamp(17px, 1.55vw, 24px); font-weight: 650; letter-spacing: -0.02em; line-height: 1.3 }

/* "Most minutes: Intensive care" has to fit in one column, on a phone and on paper. */
@media (width < 840px) {
  dl { column-gap: 8px }
  dd.hint { font-size: 11.5px }
}

@media (width < 720px) {
  dl { grid-template-columns: repeat(2, minmax(0, 1fr)) }
}

div.planned { grid-column: span 2; padding: 6px 10px; border: 1px dashed; border-radius: 8px }

@media (width < 720px) {
  div.planned { grid-column: auto; padding-inline: 6px }
}
