.theater { display: block; width: 100%; border-radius: 10px; box-shadow: 0 0 0 2px #8a672c }
.star { fill: #fff6dc; opacity: 0.55 }
.sea { fill: #35406f }
.ripples { stroke: #e3a088; stroke-width: 1.5; stroke-linecap: round; opacity: 0.5 }
.far-hill { fill: #33305c }
.near-hill { fill: #22263f }
.tree { fill: #171830 }
.boards { fill: #6b4429 }
.crack { stroke: #452a17 }
.apron { fill: #2a121a }
.gilt { fill: none; stroke: #c99a45; stroke-width: 3 }
.tassel { fill: #c99a45 }
.swag { fill: #7d1c2d; stroke: #c99a45; stroke-width: 2 }
