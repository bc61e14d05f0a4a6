// The toy theater that never changes: its backdrop, its floor and its curtains.

// The children are drawn on the stage, and `front` in front of the curtains. Both have their origin
// on the floor, at the center of the stage.
pub view Theater(label: Str, children: view(), front: view()) {
  <svg class="theater" viewBox="-400 -410 800 500" role="img" aria-label={label}>
    <Paints/>
    <Backdrop/>
    <Floor/>
    children()
    <Curtain side={-1}/>
    <Curtain side={1}/>
    <Valance/>
    front()
  </svg>
}

view Paints() {
  <defs>
    <linearGradient id="dusk" x2="0" y2="1">
      <stop offset="0.1" stop-color="#120d24"/>
      <stop offset="0.55" stop-color="#2f2a5c"/>
      <stop offset="0.85" stop-color="#7a4d78"/>
      <stop offset="1" stop-color="#d9896f"/>
    </linearGradient>
    <linearGradient id="velvet" x2="0.2" spreadMethod="repeat">
      <stop offset="0" stop-color="#55101f"/>
      <stop offset="0.55" stop-color="#a12a3b"/>
      <stop offset="1" stop-color="#55101f"/>
    </linearGradient>
    <radialGradient id="glow">
      <stop offset="0" stop-color="#ffdf9e" stop-opacity="0.6"/>
      <stop offset="1" stop-color="#ffdf9e" stop-opacity="0"/>
    </radialGradient>
  </defs>
}

view Backdrop() {
  <rect x="-400" y="-410" width="800" height="330" fill="url(#dusk)"/>

  // Stepping by large primes scatters the stars without any visible pattern.
  for star in 0..40 {
    <circle
      class="star"
      cx={star * star * 37 % 701 - 350}
      cy={star * 89 % 211 - 375}
      r={0.7 + F64(star % 3) * 0.3}
    />
  }
  <rect class="sea" x="-400" y="-82" width="800" height="60"/>
  <path
    class="ripples"
    d="M 70 -74 h 50 m 40 0 h 90 M 120 -65 h 70 m 50 0 h 60 M 40 -56 h 60 m 80 2 h 70"
  />
  <path class="far-hill" d="M -400 -130 Q -290 -160 -190 -112 T 90 -30 H -400 Z"/>
  <path class="near-hill" d="M -400 -70 Q -250 -92 -120 -52 T 140 -38 T 400 -52 V -15 H -400 Z"/>
  <g class="tree">
    <path d="M -286 -30 q 16 -70 2 -140 l 13 -4 q 4 14 6 26 q 34 -30 96 -34 v 4 q -60 8 -93 48 q 2 54 10 100 Z"/>
    <path d="M -330 -160 a 34 34 0 0 1 0 -62 a 40 40 0 0 1 70 -14 a 30 30 0 0 1 26 46 a 30 30 0 0 1 -40 26 a 40 30 0 0 1 -56 4 Z"/>
  </g>
}

view Floor() {
  <rect class="boards" x="-400" y="-24" width="800" height="54"/>
  for plank in -8..=8 {
    <path class="crack" d="M {plank * 46} -24 L {plank * 58} 30"/>
  }
  <ellipse cy="-130" rx="190" ry="210" fill="url(#glow)" opacity="0.3"/>
  <ellipse cy="2" rx="190" ry="30" fill="url(#glow)"/>
  <rect class="apron" x="-400" y="28" width="800" height="62"/>
  <path class="gilt" d="M -400 29 h 800"/>
}

view Curtain(side: Int) {
  <g transform="scale({side} 1)">
    <path fill="url(#velvet)" d="M 400 -410 H 285 Q 290 -220 366 -120 Q 335 -50 338 28 H 400 Z"/>
    <path class="gilt" d="M 364 -121 q 18 9 36 0 M 368 -119 v 26"/>
    <path class="tassel" d="M 368 -97 l 6 18 h -12 Z"/>
  </g>
}

view Valance() {
  for swag in -5..5 {
    <path class="swag" d="M {swag * 80} -412 v 14 q 40 26 80 0 v -14 Z"/>
  }
}
