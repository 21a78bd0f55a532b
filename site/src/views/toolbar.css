.tools { display: flex; align-items: center; margin: 0 -8px 0 auto }

/* The slider overhangs the chart a little, so that its thumbs stay near the brush's edges. */
.span-slider { width: auto; margin: 0 -8px -6px }
