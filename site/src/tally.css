.tally { grid-area: tally; display: flex; flex-wrap: wrap; align-content: center; align-items: baseline; justify-content: end; gap: 2px 14px }
h2 { flex: 1; color: var(--faint); font: 0.8rem var(--font-sans); white-space: nowrap }
.total { color: var(--faint); font-size: 0.85rem; line-height: 1; white-space: nowrap }
.total b { color: var(--gold); font: 700 1.35rem/1 var(--font-heading) }
.blanks { font-size: 0.85rem; line-height: 1; white-space: nowrap }
.blanks::before { content: ""; display: inline-block; width: 1em; height: 1em; margin-inline-end: 5px; border: 2px solid var(--gold); border-radius: 3px; vertical-align: -0.15em }
.spent { color: var(--faint) }
.spent::before { border-color: var(--line) }

.requests { flex-basis: 100%; display: flex; flex-wrap: wrap; gap: 6px; margin: 0; padding: 0; list-style: none }
li { flex: auto; display: grid; grid-template-columns: 34px 1fr; align-items: center; gap: 6px; margin: 0; padding: 1px 4px 1px 1px; border: 1px solid var(--request); border-radius: 7px; background: var(--surface) }
li p { line-height: 1.1; white-space: nowrap }
li b { font: 700 0.9rem/1.1 var(--font-heading) }
li small { display: block; color: var(--request); font-size: 0.72rem }
.met { border-color: var(--gold); background: var(--gold); color: var(--dark-ink) }
.met small { color: inherit; font-weight: 600 }

/* This asks whether the tally is narrow, and not whether the phone is sideways. Upright, it spans the
   window. In the sideways layout of style.css it has at most half, so it's narrow in a window up to
   860 wide, and not all the way to that layout's 1100. */
@media (max-width: 420px), (max-width: 860px) and (max-height: 540px) {
  .tally { column-gap: 10px }
  li { grid-template-columns: 30px 1fr; gap: 4px }
  li b { font-size: 0.82rem }
}

/* These pictures are always in sight, so they keep still. */
li :global(svg *) { animation: none !important }
