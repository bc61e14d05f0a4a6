.book { flex: 1; display: grid; align-content: start; gap: 7px; min-height: 6rem; padding-top: 11px; overflow-y: auto; border-top: 1px solid var(--line) }
.choices { display: flex; align-items: start; gap: 8px }
.initial { flex: none; width: 1.2em; color: var(--gold); font: 700 1.1rem/1.6 var(--font-heading); text-align: center }
.words { flex: 1; display: flex; flex-wrap: wrap; gap: 8px 5px }
h3 { margin: 2px 0 10px; color: var(--faint); font: 0.85rem var(--font-sans) }

.word, .more { width: auto; min-height: 0; padding: 4px 7px 3px; border: 1px solid var(--line); border-radius: 6px; background: #ffffff0a }
.word { position: relative; display: flex; align-items: start; gap: 2px; font: 700 1rem/1.25 var(--font-heading) }
.requested { border-color: color-mix(in srgb, var(--request) 55%, var(--surface)) }
@media (hover: hover) { .word:hover, .more:hover { background: #ffffff20 } }
.word[aria-pressed="true"] { border-color: var(--gold); background: #f0bd5524 }
.repeat { border-style: dashed; opacity: 0.55 }
.more { margin-inline-start: auto; border-color: transparent; background: none; color: var(--faint); font-size: 0.85rem; white-space: nowrap }
.down { color: #8c7c8f; letter-spacing: 0.1em }
.need { min-width: 0.85rem; text-align: center }
.meter { display: flex; height: 4px; background: #ffffff1c }
.meter span { background: var(--seat) }

.guess { align-self: center; margin-inline-start: 4px; color: var(--seat); font: 0.72rem var(--font-sans) }
.guess::after { content: attr(data-name) }

/* A mark sits on its word's top edge, so it takes no room from the row. */
.mark { position: absolute; top: -8px; inset-inline-start: 4px; padding: 0 4px; border-radius: 4px; background: var(--request); color: var(--dark-ink); font: 600 0.68rem/12px var(--font-sans) }
.mark::after { content: attr(data-name) }

/* Once there are only a few words to choose from, they can be larger. */
@media (min-width: 861px) {
  .roomy, .roomy .words { gap: 11px 8px }
  .roomy .word { padding: 5px 10px 9px; font-size: 1.25rem }
  .roomy .need { min-width: 1.05rem }
  .roomy .initial { line-height: 2.2 }
}

.legend { color: var(--faint); font-size: 0.78rem; line-height: 1.4 }
.legend span { color: var(--seat); font-weight: 600 }

@media (max-width: 860px) { .word, .more { padding: 8px 5px 9px } .word { font-size: 0.9rem; gap: 1px } .need { min-width: 0.7rem } }

/* On a narrow panel, the rows close up so that "8 more" fits beside three long words. */
@container (max-width: 378px) {
  .choices, .words { column-gap: 4px }
  .initial { width: 1em }
  .word { padding-inline: 4px }
  .more { padding-inline: 0; font-size: 0.75rem }
}

/* Forced colors drop backgrounds, so a bar is drawn in the color of its word. Stet's look leaves a
   pressed button's colors to the page. */
@media (forced-colors: active) {
  .word { color: ButtonText; opacity: 1 }
  .word[aria-pressed="true"] { border-color: ButtonText; background: Highlight; color: HighlightText }
  .down, .guess { color: inherit }
  .mark { outline: 1px solid; background: Canvas; color: CanvasText }
  .meter { height: 6px; outline: 1px solid; outline-offset: -1px; background: none }
  .meter span { forced-color-adjust: none; background: currentColor }
}
