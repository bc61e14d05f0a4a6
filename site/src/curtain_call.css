.cue h2 { color: var(--gold); font-size: 1.8rem }
.story { flex: 1; display: grid; align-content: space-evenly; margin: 0; padding: 0; list-style: none }
li { display: grid; grid-template-columns: 6rem 1fr auto; align-items: baseline; gap: 8px; margin: 0; padding: 6px 0; font-size: 0.9rem; line-height: 1.3 }
li + li { border-top: 1px solid var(--line) }
li b { font: 700 1.05rem var(--font-heading); letter-spacing: 0.06em }
li small { display: block; color: var(--faint) }
.reward { display: block; color: var(--gold); font-size: 0.8rem }
.earned { color: var(--gold) }
.dropped, .dropped .earned { color: var(--faint) }
.career { color: var(--faint); font-size: 0.85rem; overflow-wrap: anywhere }
