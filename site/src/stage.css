/* The puppet swings a little from the height of the hands, even at rest. */
.swaying { transform-origin: 0 -320px; animation: sway 2.8s ease-in-out infinite alternate }

.spelled { transition: translate 0.3s }
.placed rect { fill: var(--seat) }
.placed text { fill: #23141c; font: 700 32px var(--font-heading); text-anchor: middle }
.blank rect { fill: #1b1326; stroke: var(--seat); stroke-width: 3 }
.blank text { fill: var(--seat); font-style: italic }
.placed > * { animation: land 0.35s ease-out }
.gap { fill: none; stroke: var(--seat); stroke-width: 2; stroke-dasharray: 5 5 }

.the-end { fill: var(--gold); font: italic 30px var(--font-heading); text-anchor: middle }

.thought rect { fill: #1b1326; stroke: var(--seat); stroke-width: 2 }
.thought text { fill: var(--seat); font: 700 24px var(--font-heading); letter-spacing: 1px; text-anchor: middle }
.acted rect { fill: var(--seat) }
.acted text { fill: #23141c }

@keyframes land { from { translate: 0 -36px; opacity: 0 } }
@keyframes sway { from { transform: skewX(-0.5deg) } to { transform: skewX(0.5deg) } }
