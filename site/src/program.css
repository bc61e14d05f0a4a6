.program { grid-area: program; display: flex; align-items: center; container-type: inline-size }
ol { flex: 1; display: grid; grid-template-columns: repeat(4, 1fr); gap: 4px 6px; margin: 0; padding: 0; list-style: none }
li {
  margin: 0;
  padding: 3px 0;
  border: 1px dashed var(--line);
  border-radius: 999px;
  color: var(--faint);
  font-size: 0.85rem;
  text-align: center;
  white-space: nowrap;
}
li[aria-current="true"] { border: 1px solid var(--gold); color: var(--gold) }
li span { font-family: var(--font-heading); font-weight: 700; letter-spacing: 0.06em }
li small { color: inherit }
.done { border-style: solid; background: var(--surface); color: var(--ink) }
.as-meant { border-color: var(--gold); background: var(--gold); color: var(--dark-ink) }
.dropped { color: var(--faint) }
.replayed { outline: 2px solid var(--ink); outline-offset: 2px }
li button { display: block; width: 100%; min-height: 0; padding: 0; border-radius: inherit; color: inherit; opacity: 1; text-align: center }
li button:disabled { cursor: default }

/* Given room, the words take one row, each above its applause. */
@container (min-width: 40rem) {
  ol { grid-template-columns: none; grid-auto-flow: column; grid-auto-columns: 1fr }
  li { display: grid; align-items: center; min-height: 2.6rem; border-radius: 12px }
  li small { display: block; line-height: 1.1 }
}

@container (max-width: 24rem) { ol { grid-template-columns: repeat(3, 1fr) } }
