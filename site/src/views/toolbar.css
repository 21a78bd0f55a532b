.tools { display: flex; align-items: center; margin: 0 -8px 0 auto }

/* The thumbs' inner edges line up with the brush. */
.span-slider { width: auto; margin: 0 -16px -6px }

@media (width < 720px) {
  .span-slider { margin-inline: -6px }
}
