@import "stet/look";

@palette { color: #e9b44c }

:root {
  --font-heading: "Iowan Old Style", "Palatino Linotype", Palatino, Georgia, serif;
  --ink: #f4ead9;
  --dark-ink: #2b1a1e; /* for letters on parchment, gold or pink */
  --faint: #b3a4b3;
  --gold: #f0bd55;
  --request: #f5a3b8;
  --surface: #211826;
  --line: #3f3145;
  --parchment: #f3ead8;
}

html:root, body, main { background: #150f1a; color: var(--ink) }
h1, h2, h3, p { margin: 0 }
h2 { font-family: var(--font-heading) }

/* Whatever belongs to one puppeteer takes its color from --seat. */
.you { --seat: var(--gold) }
.ines { --seat: #5fd0c0 }
.otto { --seat: #c3a0ff }

/* The stage is as wide as it can be while the whole game still fits the window's height. */
main {
  display: grid;
  grid-template:
    "header header" auto
    "program tally" auto
    "stage panel" auto
    "partners panel" 1fr
    / minmax(0, max(34rem, (100dvh - 16.5rem) * 1.6)) clamp(27.5rem, 36vw, 30rem);
  justify-content: center;
  gap: 10px 18px;
  padding: 10px 20px;
}

.stage { grid-area: stage }

.panel, .partner { border: 1px solid var(--line); border-radius: 10px; background: var(--surface) }

.partners { grid-area: partners; display: grid; grid-template-columns: repeat(auto-fit, minmax(19rem, 1fr)); gap: 12px }
.partners.three { grid-template-columns: repeat(auto-fit, minmax(12rem, 1fr)) }
.partner { display: grid; align-content: start; gap: 5px; padding: 8px 12px; transition: border-color 0.3s }
.partner.moving { border-color: var(--seat) }
.partner h2 { color: var(--seat); font-size: 1.1rem }
.partner h2 small { color: var(--faint); font: 0.8rem var(--font-sans) }

/* The panel takes its height from the stage, and scrolls whatever doesn't fit. */
.panel { grid-area: panel; display: flex; flex-direction: column; gap: 9px; padding: 12px 16px; min-height: 33rem; contain: size; container-type: inline-size; overflow-y: auto; outline: none }

/* The unseen headline in scene_panel.css has to wrap just as the real one does, so they share a font.
   Its weight and spacing are those that Stet's look gives any heading. */
.cue h2, .prompt::before { font: 650 1.35rem/1.25 var(--font-heading); letter-spacing: -0.011em }

/* A line of advice is 0.9rem times 1.35 high, and the room that's kept for one is that, rounded up. */
.cue { --advice-gap: 2px; --advice-line-room: 1.22rem; min-height: 3.1rem; flex: none }
.cue p { margin-top: var(--advice-gap); color: var(--faint); font-size: 0.9rem; line-height: 1.35 }

@media (max-width: 860px) {
  main { grid-template: "header" "stage" "tally" "panel" "partners" "program" / minmax(0, 1fr); gap: 8px; padding: 8px 10px 16px }
  .panel, .partner { padding: 8px 10px }
  .partners, .partners.three { grid-template-columns: 1fr; gap: 6px }
  .partner { gap: 2px }
  .panel { min-height: 0; contain: none; overflow: visible }
}

/* On a phone, the puppet stays in sight while the player scrolls through the words. */
@media (max-width: 560px) and (min-height: 600px) {
  html { scroll-padding-top: 65vw }
  .stage { position: sticky; top: 0; z-index: 5 }
}

/* On a phone that's held sideways, the stage and the tally stay on the left while the rest scrolls.
   The panel scrolls by itself, so that Hesitate comes back into sight when the words get fewer.

   This is the only test for a sideways phone. scene_panel.css and tally.css use the same height to
   ask whether they're short of room, which an upright window can be too. */
@media (orientation: landscape) and (max-width: 1100px) and (max-height: 540px) {
  main {
    --stage-width: min(50vw - 14px, 100vw - 20.5rem, (100svh - 8.5rem) * 1.6);
    --below-stage: calc(var(--stage-width) / 1.6 + 8px);
    grid-template:
      "header header" auto
      "stage panel" calc(100svh - 3.75rem)
      "stage partners" auto
      "stage program" auto
      / var(--stage-width) minmax(0, 1fr);
    gap: 8px;
    padding: 8px 10px;
  }
  html { scroll-padding-block: 8px }
  .stage { position: sticky; top: 8px; align-self: start }
  main .tally { grid-area: stage; position: sticky; top: calc(8px + var(--below-stage)); align-self: start; margin-top: var(--below-stage) }
  .panel { min-height: 0; overflow-y: auto; scrollbar-gutter: stable }
  main .panel > * { flex: none }
}

@media (prefers-reduced-motion: reduce) {
  *, ::before, ::after { animation: none !important; transition: none !important }
}
