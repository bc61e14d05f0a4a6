// How the player stands with the audience: the applause so far, the requests and the blanks.
import ./game
import ./keepsakes { Thumbnail }
import ./replay
import ./review
import ./words { Gesture }

pub view Tally() {
  // A replay shows the requests and the blanks as they stood just before the move.
  live standing = if replay.turn is some(turn) { turn.standing } else { game.scene.standing }

  <section class="tally" aria-label="How you stand">
    if not @standing.asked.is_empty() {
      <h2>
        if @standing.has_earned_encore() {
          "You've earned an encore"
        } else {
          "The audience asks you for"
        }
      </h2>
      <p class="blanks" class.spent={@standing.blanks == 0}>
        {@standing.blanks.with_noun("blank", "blanks")}
      </p>
    }
    <p class="total"><b>"{review.applause(game.attempts)}"</b>" applause"</p>
    if not @standing.asked.is_empty() {
      <ul class="requests" aria-label="Requests">
        for gesture in @standing.asked {
          <Request gesture={gesture} is_open={@standing.is_open(gesture)}/>
        }
      </ul>
    }
  </section>
}

view Request(gesture: Gesture, is_open: Bool) {
  <li class.met={not is_open}>
    <Thumbnail gesture={gesture}/>
    <p>
      <b>{gesture.title}</b> " "
      <small>
        if is_open { "open" } else { "met" }
      </small>
    </p>
  </li>
}
