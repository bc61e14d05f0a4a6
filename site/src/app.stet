import widgets/tooltips
import ./curtain_call { CurtainCall }
import ./desk { Desk }
import ./game
import ./notes { Notes }
import ./program { Program }
import ./seat
import ./stage { Stage }

view Page() {
  <main class="dark" on.keydown={press_key(event)}>
    <header>
      <h1>"Three Hands, One Puppet"</h1>
    </header>
    <Program/>
    <div class="stage"><Stage/></div>
    <div class="partners">
      for partner in seat.partners { <Notes seat={partner}/> }
    </div>
    if game.is_over { <CurtainCall/> } else { <Desk/> }
    <tooltips.Tooltips/>
  </main>
}

fn press_key(event: KeyEvent) {
  if event.ctrl or event.meta or event.alt or event.repeat { return }
  match event.key {
    "Escape" => game.put_tile_back()
    "." => game.hesitate()
    else => if event.key.upper_ascii().bytes is [letter] { game.choose_tile(letter) }
  }
}
