import ./card { Card }
import ./curtain_call { CurtainCall }
import ./game
import ./masthead { Masthead }
import ./open_rack { OpenRack }
import ./pace
import ./player
import ./program { Program }
import ./replay
import ./replay_panel { ReplayPanel }
import ./scene_panel { ScenePanel }
import ./seat { Seat }
import ./stage { Stage }
import ./tally { Tally }

view Page() {
  <main class="dark" on.keydown={press_key(event)}>
    <Masthead/>
    <Program/>
    <Tally/>
    <div class="stage"><Stage/></div>
    if replay.turn is some(turn) and replay.position is some(position) {
      <div class="partners three">
        for owner in [Seat.ines, Seat.you, Seat.otto] { <OpenRack seat={owner} turn={turn}/> }
      </div>
      <ReplayPanel turn={turn} position={position}/>
    } else {
      <div class="partners">
        for partner in seat.partners { <Card seat={partner}/> }
      </div>
      if pace.is_over { <CurtainCall/> } else { <ScenePanel/> }
    }
  </main>
}

fn press_key(event: KeyEvent) {
  if event.ctrl or event.meta or event.alt { return }
  if replay.position is none { press_key_in_scene(event) } else { press_key_in_replay(event) }
}

fn press_key_in_replay(event: KeyEvent) {
  match event.key {
    "ArrowLeft" => replay.step(-1)
    "ArrowRight" => replay.step(1)
    else => return
  }

  // If the slider has the focus, it would take a second step of its own.
  event.prevent_default()
}

fn press_key_in_scene(event: KeyEvent) {
  if event.repeat { return }
  match event.key {
    "Escape" => game.put_tile_back()
    "?" => player.play_blank()
    "." => player.hesitate()
    else => if event.key.upper_ascii().bytes is [letter] { player.choose_tile(letter) }
  }
}
