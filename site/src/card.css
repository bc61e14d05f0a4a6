.letters { display: grid; grid-template-columns: repeat(16, 1fr); gap: 2px; margin: 0; padding: 0; list-style: none }
li { margin: 0; font: 700 0.85rem/1.4 var(--font-heading); text-align: center; cursor: default }
.gauge { display: flex; align-items: end; height: 20px; overflow: hidden; border-radius: 3px; background: #ffffff12 }
.gauge span { flex: 1; background: var(--seat); opacity: 0.7; transition: height 0.6s }
.figure { display: block; color: var(--ink); font: 600 0.65rem/1.3 var(--font-sans); letter-spacing: -0.04em }
.held { color: var(--seat) }
.held .gauge span { opacity: 1; box-shadow: inset 0 3px #fff }
.lacked { color: #f08a8a }
.lacked .letter { text-decoration: line-through }
.lacked .gauge { background: linear-gradient(to top right, #0000 46%, #f08a8a 47% 53%, #0000 54%) }
.clue { min-height: 1.3em; color: var(--faint); font-size: 0.85rem; line-height: 1.3 }

@media (forced-colors: active) {
  .gauge { outline: 1px solid; outline-offset: -1px }
  .gauge span { background: CanvasText; opacity: 1 }
}
