.cue { min-height: 4.2rem }
.key { color: var(--faint) }
.controls { display: flex; align-items: center; gap: 6px }
.controls input { flex: 1; min-width: 0; margin-inline: 6px }
.count { color: var(--faint); font-size: 0.85rem; font-variant-numeric: tabular-nums; white-space: nowrap }

.hopes { flex: 1; min-height: 8rem; --background: var(--surface); --row-background: var(--surface) }
.hopes :global(tr:has([aria-current="true"])) { --row-background: #43324a }
.hopes :global(:is(td, th)) { padding-inline: 6px }

/* The table gives its columns widths in pixels, but these four should share whatever room there is. */
.hopes :global(:is(col, th)) { width: 25% !important }
.row-link { color: var(--seat); font-size: 0.85rem; line-height: 1.15; white-space: normal }
.hope { padding: 2px 5px; border-radius: 5px; font: 700 0.9rem var(--font-heading); letter-spacing: 0.04em }
.acted { background: var(--seat); color: #23141c }

@media (max-width: 860px) {
  /* The controls stay put when the sentences above them wrap. */
  .cue { min-height: 6.1rem }
  .hopes :global(:is(td, th)) { padding-inline: 3px; font-size: 0.8rem }
  .hope { padding-inline: 3px; font-size: 0.8rem; letter-spacing: 0 }
}

.corrected { color: var(--gold); font-size: 0.9rem }

@media (forced-colors: active) {
  .row-link[aria-current="true"] { background: Highlight; color: HighlightText }
  .acted { outline: 2px solid }
}
