.open-rack { display: grid; grid-template-columns: repeat(4, 1fr); gap: 4px; margin: 0; padding: 0; list-style: none }
li { margin: 0; border-radius: 5px; background: #ffffff1a; color: var(--faint); font: 700 1.15rem/1.8 var(--font-heading); text-align: center }
.fits { background: var(--parchment); color: var(--dark-ink) }
.played { background: var(--seat); box-shadow: 0 0 10px var(--seat) }

@media (max-width: 860px) { .open-rack { grid-template-columns: repeat(8, 1fr) } li { line-height: 1.4 } }

@media (forced-colors: active) {
  li { border: 1px dashed }
  .fits { forced-color-adjust: none; border-color: Highlight; background: Highlight; color: HighlightText }
  .played { outline: 2px solid CanvasText; outline-offset: 1px; box-shadow: none }
}
