.masthead { grid-area: header; display: flex; flex-wrap: wrap; align-items: center; gap: 0 4px }
hgroup { flex: 1; display: flex; flex-wrap: wrap; align-items: baseline; gap: 0 14px; margin: 0 }
h1 { font-size: 1.6rem; white-space: nowrap }
hgroup p { margin: 0; color: var(--faint); font: italic 1rem var(--font-heading) }

@media (max-width: 1130px) { hgroup p { display: none } }
@media (max-width: 860px) { h1 { font-size: 1.15rem } }
@media (max-width: 620px) { hgroup { flex-basis: 100%; justify-content: center } .masthead { justify-content: center } }
