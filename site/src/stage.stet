// What's on the stage just now: the puppet, the hands, and the word along the front.
import ./animation
import ./game
import ./keepsakes { Keepsake }
import ./motion
import ./pace
import ./props { Props }
import ./puppet { Hand, Puppet }
import ./rack
import ./replay
import ./review { Placed }
import ./seat { Seat }
import ./theater { Theater }
import ./words { Gesture }

// The turns that the stage shows the outcome of. A replay leaves out those that it hasn't reached.
live turn_count = if replay.position is some(at) { at + 1 } else { game.plays.size }

live is_bare =
  replay.turn is none and pace.just_ended is none and game.scene.board.spelled.is_empty()

live placed = if @is_bare {
  List<Placed>()
} else {
  review.latest_letters(game.plays[..@turn_count])
}

live due: Seat? = if pace.is_spelling { game.scene.board.mover } else { none }

// Between words, all three hands work the puppet together.
live mover: Seat? = if replay.turn is some(turn) { turn.mover } else { @due }

pub view Stage() {
  live letters = review.spelling(@placed)

  <Theater
    label={
      if @letters.is_empty() {
        "The puppet on its stage"
      } else {
        "The puppet on its stage, above the letters {@letters}"
      }
    }
  >
    <Scenery earned={review.gestures(game.plays[..@turn_count])}/>
    <Marionette/>
    view front() {
      if replay.turn is some(turn) {
        for seat in Seat.all {
          <Thought seat={seat} hope={turn.hopes.of(seat)} is_mover={seat == turn.mover}/>
        }
      }
      <Word placed={@placed} next={@due}/>
      if pace.is_over and replay.turn is none { <text class="the-end" y="70">"The End"</text> }
    }
  </Theater>
}

view Marionette() {
  <g class="swaying">
    <Puppet pose={animation.pose}/>
    if animation.current is some(:perform(gesture)) {
      <Props
        key={gesture}
        gesture={gesture}
        progress={animation.progress}
        figure={animation.pose.figure()}
      />
    }
    for seat in Seat.all {
      <Hand
        seat={seat}
        pose={animation.pose}
        tremble={tremble(seat)}
        is_moving={@mover is none or @mover == seat}
      />
    }
  </g>
}

fn tremble(seat: Seat) -> F64 {
  current = animation.current else return 0.0
  motion.tremble(current, seat, animation.progress)
}

// The thoughts keep to the sides and the top, where they don't hide the puppet.
table thought_place(seat: Seat) -> Text {
  :you  => "translate(0 -384)"
  :ines => "translate(-250 -338)"
  :otto => "translate(250 -338)"
}

view Thought(seat: Seat, hope: Text?, is_mover: Bool) {
  <g class="thought {seat.name}" class.acted={is_mover} transform={thought_place(seat)}>
    <rect x="-72" y="-20" width="144" height="40" rx="20"/>
    <text y="8">{hope else "?"}</text>
  </g>
}

// A keepsake that's in use is drawn with the props instead.
view Scenery(earned: List<Gesture>) {
  for gesture in earned if animation.current != :perform(gesture) {
    <Keepsake gesture={gesture} place={keepsakes.home(gesture)}/>
  }
}

const tile_pitch = 50

// Each letter has the color of the hand that played it, and a blank is hollow. `next` is the hand
// that's due to add one.
view Word(placed: List<Placed>, next: Seat?) {
  live count = placed.size + if next is none { 0 } else { 1 }

  <g class="spelled" style.translate="{(1 - @count) * tile_pitch / 2}px 60px">
    for at, tile in placed key at {
      <g
        class="placed {tile.seat.name}"
        class.blank={tile.is_blank}
        transform="translate({at * tile_pitch} 0)"
      >
        <rect x="-22" y="-22" width="44" height="44" rx="7"/>
        <text y="11">{rack.name(tile.letter)}</text>
      </g>
    }
    if next is some(seat) {
      <rect
        class="gap {seat.name}"
        x={placed.size * tile_pitch - 21}
        y="-21"
        width="42"
        height="42"
        rx="7"
      />
    }
  </g>
}
