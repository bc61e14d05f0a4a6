// The player's panel, which holds the desk and then the curtain call. While the game is settling,
// it keeps taps and clicks from everything in it.
import browser
import ./game

pub view Panel(children: view(), ...section) {
  // A press that began too soon does nothing, however late it's let go.
  var began_too_soon = false
  live is_stray = game.is_settling or @began_too_soon

  fn stop_stray_clicks(panel: HTMLElement) {
    panel.on_click(click => {
      // Enter and Space press a button with a click whose count is 0.
      if @is_stray and click.detail > 0 { click.stop_propagation() }
      @began_too_soon = false
    }, capture: true)
  }

  <section
    class="panel desk"
    on.mount={stop_stray_clicks(element)}
    on.pointerdown={@began_too_soon = game.is_settling}
    // A stray press mustn't move the focus either.
    on.mousedown={if @is_stray { event.prevent_default() }}
    ...
  >
    children()
  </section>
}
