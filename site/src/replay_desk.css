.cue { min-height: 4.2rem }
.controls { display: flex; align-items: center; gap: 6px }
.controls input { flex: 1; min-width: 0; margin-inline: 6px }
.count { color: var(--faint); font-size: 0.85rem; font-variant-numeric: tabular-nums; white-space: nowrap }

.hopes { flex: 1; min-height: 8rem; --background: var(--panel); --row-background: var(--panel) }
.hopes :global(tr:has([aria-current="true"])) { --row-background: #43324a }
.hopes :global(:is(td, th)) { padding-inline: 8px }
.row-link { color: var(--seat); font-size: 0.85rem; line-height: 1.15; white-space: normal }
.hope { padding: 2px 5px; border-radius: 5px; font: 700 0.9rem var(--font-heading); letter-spacing: 0.04em }
.acted { background: var(--seat); color: #23141c }

@media (max-width: 860px) {
  .hopes :global(:is(td, th)) { padding-inline: 3px; font-size: 0.8rem }
  .hope { padding-inline: 3px; font-size: 0.8rem; letter-spacing: 0 }
}
