// What's on the stage just now: the puppet, the hands, and the word along the front.
import ./animation
import ./game
import ./keepsakes { Keepsake }
import ./motion
import ./props { Props }
import ./puppet { Hand, Puppet }
import ./rack
import ./review { Placed }
import ./seat { Seat }
import ./theater { Theater }
import ./words { Gesture }

pub view Stage() {
  live is_blank = game.just_ended is none and game.scene.board.spelled.is_empty()
  live placed = if @is_blank { List<Placed>() } else { review.latest_letters(game.scene.turns) }

  <Theater label="The puppet on its stage. The letters so far are: {review.spelling(@placed)}">
    <Scenery earned={review.gestures(game.scene.turns)}/>
    <Puppet pose={animation.pose}/>
    if animation.current is some(:perform(gesture)) {
      <Props
        key={gesture}
        gesture={gesture}
        progress={animation.progress}
        figure={animation.pose.figure()}
      />
    }
    for seat in Seat.all {
      <Hand
        seat={seat}
        pose={animation.pose}
        tremble={
          if animation.current is some(current) {
            motion.tremble(current, seat, animation.progress)
          } else {
            0.0
          }
        }
        is_moving={not game.is_spelling or seat == game.scene.board.mover}
      />
    }
    <Word
      placed={@placed}
      next={if game.is_spelling { some(game.scene.board.mover) } else { none }}
    />
  </Theater>
}

// A keepsake that's in use is drawn with the props instead.
view Scenery(earned: List<Gesture>) {
  for gesture in earned if animation.current != :perform(gesture) {
    <Keepsake gesture={gesture} place={keepsakes.home(gesture)}/>
  }
}

const tile_pitch = 50

// Each letter has the color of the hand that played it. `next` is the hand that's due to add one.
view Word(placed: List<Placed>, next: Seat?) {
  live count = placed.size + if next is none { 0 } else { 1 }

  <g class="spelled" style.translate="{(1 - @count) * tile_pitch / 2}px 60px">
    for at, tile in placed key at {
      <g class="placed {tile.seat.name}" transform="translate({at * tile_pitch} 0)">
        <rect x="-22" y="-22" width="44" height="44" rx="7"/>
        <text y="11">{rack.name(tile.letter)}</text>
      </g>
    }
    if next is some(seat) {
      <rect
        class="gap {seat.name}"
        x={placed.size * tile_pitch - 21}
        y="-21"
        width="42"
        height="42"
        rx="7"
      />
    }
  </g>
}
