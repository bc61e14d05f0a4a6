.cue h2 { color: var(--gold); font-size: 1.8rem }
.story { flex: 1; display: grid; margin: 0; padding: 0; overflow-y: auto; list-style: none }
li { display: grid; grid-template-columns: 5.5rem 1fr auto; align-content: center; align-items: baseline; gap: 8px; margin: 0; padding: 2px 0; font-size: 0.9rem; line-height: 1.25 }
li + li { border-top: 1px solid var(--line) }
li b { font: 700 1.05rem var(--font-heading); letter-spacing: 0.06em }
li small { display: block; color: var(--faint) }
.reward { display: block; color: var(--gold); font-size: 0.8rem }
.earned { color: var(--gold) }
.dropped, .dropped .earned { color: var(--faint) }
.career { color: var(--faint); font-size: 0.85rem; overflow-wrap: anywhere }

@media (max-width: 860px) { li { padding: 6px 0 } }
