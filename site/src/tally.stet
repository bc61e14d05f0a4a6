// How the player stands with the audience: the applause so far, and the requests.
import ./game
import ./keepsakes { Thumbnail }
import ./review
import ./words { Gesture }

pub view Tally() {
  live standing = game.scene.standing

  <section class="tally" aria-label="How you stand">
    if not @standing.asked.is_empty() { <h2>"The audience asks you for"</h2> }
    <p class="total"><b>"{review.applause(game.attempts)}"</b>" applause"</p>
    if not @standing.asked.is_empty() {
      <ul class="requests" aria-label="Requests">
        for gesture in @standing.asked { <Request gesture={gesture}/> }
      </ul>
    }
  </section>
}

view Request(gesture: Gesture) {
  <li>
    <Thumbnail gesture={gesture}/>
    <p><b>{gesture.title}</b></p>
  </li>
}
