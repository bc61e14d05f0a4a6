.puppet path { stroke-linecap: round; stroke-linejoin: round }
.smock { fill: #f3ead8; stroke: #b9a98c; stroke-width: 1.2 }
.hem { fill: none; stroke: #a8323e; stroke-width: 3; stroke-dasharray: 0.1 7 }
.ruff { fill: #a8323e; stroke: #741f2b }
.pompom { fill: var(--seat) }
.face { fill: #f2d2a9; stroke: #b98c5c; stroke-width: 1.2 }
.hat, .shoe { fill: #a8323e; stroke: #741f2b }
.cheek { fill: #e8867d; opacity: 0.65 }
.eye { fill: #35222a }
.feature { fill: none; stroke: #35222a; stroke-width: 1.3 }
.mouth { fill: none; stroke: #a8323e; stroke-width: 2 }
.seam { fill: none; stroke: #b9a98c; stroke-width: 13.4 }
.sleeve { fill: none; stroke: #f3ead8; stroke-width: 11 }
.stocking { fill: none; stroke: #ddd0b6; stroke-width: 10 }
.pin { fill: #9a7230 }

.string { stroke: var(--seat); stroke-width: 1; opacity: 0.45; transition: opacity 0.3s }
.arm { fill: color-mix(in srgb, var(--seat) 35%, #150f22) }
.cuff { fill: var(--seat) }
.bar { fill: #a9743f; stroke: #5e3b1c }
.glove { fill: #a79fb0; stroke: #5f566e; stroke-linejoin: round; transition: fill 0.3s }
.moving .glove { fill: #fffaf0 }
.moving .string { opacity: 1; stroke-width: 1.5 }
.moving .cuff { filter: drop-shadow(0 0 8px var(--seat)) }
