.thumbnail { display: block; width: 100%; border-radius: 14%; background: #2f2a5c }
.line { fill: none; stroke-linecap: round }
.line:not([stroke-width]) { stroke-width: 1.5 }
.flag { fill: var(--seat) }
.drop { animation: fall 1.1s linear infinite }
.adrift { animation: drift 2.6s ease-in-out infinite alternate }
.afloat { animation: rock 2s ease-in-out infinite alternate }
.hopping { animation: hop 4s ease-out infinite }
.wing { transform-origin: 2px -16px; animation: flap 0.14s 12 alternate }

@keyframes fall { to { translate: 0 44px; opacity: 0 } }
@keyframes drift { to { translate: 2px -8px } }
@keyframes rock { from { rotate: -5deg } to { rotate: 5deg } }
@keyframes hop { 0%, 16% { translate: 0 0 } 8% { translate: 0 -16px } }
@keyframes flap { to { rotate: 70deg } }
