/* So that Hesitate stays put as the turn comes round, an unseen headline keeps room for the longest
   that comes just before it, and for the advice below. Its font is in style.css. */
.prompt { display: grid; grid-template-rows: auto 1fr; --advice-lines: 1 }
.prompt h2 { grid-area: 1 / 1 }
.prompt p { grid-area: 2 / 1 }
.prompt::before {
  content: "Ines played W. Otto is thinking…";
  grid-area: 1 / 1 / 3;
  padding-bottom: calc(var(--advice-lines) * var(--advice-line-room) + var(--advice-gap));
  visibility: hidden;
}
@container (max-width: 34rem) { .prompt { --advice-lines: 2 } }

.reward, .encore { display: block; color: var(--gold); font-size: 0.9rem; line-height: 1.35 }

.rack { display: grid; grid-template-columns: repeat(8, 1fr); gap: 6px; padding-top: 6px }

.tile {
  display: grid;
  place-items: center;
  aspect-ratio: 0.9;
  min-width: 0;
  padding: 0;
  border-radius: 7px;
  background: var(--parchment);
  box-shadow: 0 4px 0 #b08d4c;
  color: var(--dark-ink);
  font: 700 1.6rem var(--font-heading);
  transition: translate 0.15s, opacity 0.3s, background 0.3s;
}
.tile:disabled { opacity: 0.42 }
@media (hover: hover) { .tile:enabled:hover { translate: 0 -3px } }
.tile.hoped-for, .tile[aria-pressed="true"] { background: var(--seat) }
.tile[aria-pressed="true"]:enabled { translate: 0 -7px }

@media (forced-colors: active) {
  .tile:disabled { border-style: dashed; opacity: 1 }
  .tile.hoped-for { border-width: 4px }
  .tile[aria-pressed="true"] { background: Highlight; box-shadow: none; color: HighlightText }
}

.hesitation { display: flex; align-items: center; gap: 8px; min-height: 2rem }
.mind { flex: 1; display: grid; line-height: 1.1 }
.mind small { line-height: inherit }
.play-blank { border: 2px solid var(--gold); color: var(--gold); font-weight: 600 }
.hope { color: var(--faint) }
.hope b { color: var(--seat); letter-spacing: 0.08em }

/* On a narrow panel, the hope may take two lines beside the buttons, so the warning goes below. */
@container (max-width: 24rem) {
  .hesitation { flex-wrap: wrap; gap: 2px 6px }
  .mind { display: contents }
  .hope { flex: 1; align-content: center; min-height: 2rem }
  .warning { order: 1; flex-basis: 100% }
  .play-blank { padding-inline: 6px }
}

.applause { flex: 1; display: grid; place-content: center; justify-items: center; padding: 12px; color: var(--gold) }
.applause b { font: 700 4.5rem/1 var(--font-heading); animation: swell 0.6s ease-out }
.applause button { margin-top: 20px }
.silent { color: var(--faint) }

/* A short window needs room for "Go on" whichever way up it is. So this has the sizes of the sideways
   layout in style.css, but doesn't ask for landscape. */
@media (max-width: 1100px) and (max-height: 540px) {
  .applause { padding: 0 }
  .applause b { font-size: 2.5rem }
  .applause button { margin-top: 4px }
}

@keyframes swell { from { scale: 0.4; opacity: 0 } }
