// A card for each partner, with what the public play has shown about their rack.
import ./game
import ./hunch { Hunch }
import ./narration
import ./pace
import ./rack { Letter }
import ./seat { Seat }

pub view Card(seat: Seat) {
  live board = game.scene.board
  live is_moving = pace.is_spelling and @board.mover == seat

  <section
    class="partner {seat.name}"
    class.moving={@is_moving}
    aria-label="What you know of {seat.title}"
  >
    <h2>{seat.title} <small>" · % chance of holding each letter"</small></h2>
    <ul class="letters">
      for letter in rack.alphabet { <Odds letter={letter} hunch={@board.hunches.of(seat)}/> }
    </ul>
    <p class="clue">{narration.clue(seat, game.plays, @board)}</p>
  </section>
}

view Odds(letter: Letter, hunch: Hunch) {
  live percent = hunch.percent(letter)
  live label = match @percent {
    0 => "Has no {rack.name(letter)}"
    100 => "Surely has {rack.name(letter)}"
    else => "{@percent}% chance of {rack.name(letter)}"
  }

  <li class.lacked={@percent == 0} class.held={@percent == 100} aria-label={@label}>
    <span class="figure">"{@percent}"</span>
    <span class="gauge"><span style.height="{@percent}%"></span></span>
    <span class="letter">{rack.name(letter)}</span>
  </li>
}
