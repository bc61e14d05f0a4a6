// The player's panel, which holds the desk and then the curtain call. While the guard against
// stray taps is on, it keeps taps and clicks from everything in it.
import browser
import ./stray_taps

pub view Panel(children: view(), ...section) {
  // A press that began too soon does nothing, however late it's let go.
  var began_too_soon = false
  live is_stray = stray_taps.is_guarding or @began_too_soon

  fn stop_stray_clicks(panel: HTMLElement) {
    panel.on_click(click => {
      // Enter and Space press a button with a click whose count is 0.
      if @is_stray and click.detail > 0 { click.stop_propagation() }
      @began_too_soon = false
    }, capture: true)
  }

  <section
    class="panel desk"
    on.mount={stop_stray_clicks(element)}
    on.pointerdown={@began_too_soon = stray_taps.is_guarding}
    // A stray press mustn't move the focus either.
    on.mousedown={if @is_stray { event.prevent_default() }}
    ...
  >
    children()
  </section>
}
