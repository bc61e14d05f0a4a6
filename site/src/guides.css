.guide { width: 38rem; max-width: calc(100vw - 20px); background: var(--surface); color: var(--ink) }
.word-list { width: 62rem }
header { display: flex; align-items: center; justify-content: space-between; margin-bottom: 10px }
h2 { font-size: 1.5rem }
b { color: var(--seat, var(--gold)) }
ol { display: grid; gap: 8px; margin: 12px 0; padding-inline-start: 1.4rem }
li { margin: 0 }
.keys { color: var(--faint); font-size: 0.9rem }

.gestures { display: grid; grid-template-columns: repeat(auto-fill, minmax(17rem, 1fr)); gap: 14px; margin: 14px 0 0; padding: 0; list-style: none }
.gestures li { display: grid; grid-template-columns: 60px 1fr; align-items: start; gap: 10px }
.picture { filter: saturate(0.3); opacity: 0.5 }
.known .picture { filter: none; opacity: 1 }
.gestures h3 { font: 700 1.05rem var(--font-heading) }
.gestures h3 small { color: var(--gold); font: 0.8rem var(--font-sans) }
.gestures p { color: var(--faint); font-size: 0.88rem; line-height: 1.35 }
.mark { display: block; color: var(--request); font-size: 0.8rem }
.gestures .requested p { color: var(--ink) }
