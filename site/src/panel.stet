// The player's panel, which holds the scene's controls, then the curtain call, and then the replay.
// If it `is_guarded`, it keeps stray taps and clicks from everything in it.
import browser
import ./stray_taps

pub view Panel(children: view(), is_guarded: Bool = true, ...section) {
  // A press that began too soon does nothing, however late it's let go.
  var began_too_soon = false
  live is_stray = is_guarded and (stray_taps.is_guarding or @began_too_soon)

  fn stop_stray_clicks(panel: HTMLElement) {
    panel.on_click(click => {
      // Enter and Space press a button with a click whose count is 0.
      if @is_stray and click.detail > 0 { click.stop_propagation() }
      @began_too_soon = false
    }, capture: true)
  }

  <section
    class="panel"
    on.mount={stop_stray_clicks(element)}
    on.pointerdown={@began_too_soon = stray_taps.is_guarding}
    // A stray press mustn't move the focus either.
    on.mousedown={if @is_stray { event.prevent_default() }}
    ...
  >
    children()
  </section>
}
