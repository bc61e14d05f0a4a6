// The scene's seven words, and the applause that they've earned.
import ./board
import ./game
import ./review

pub view Program() {
  <div class="program">
    <ol aria-label="The scene's words">
      for number in 0..board.words_in_scene {
        if game.attempts.get(number) is some(attempt) {
          <li
            class="done"
            class.dropped={attempt.ending is :dropped(_)}
            class.understood={attempt.is_understood()}
          >
            <span>{attempt.label()}</span>
            <small>" +{attempt.applause()}"</small>
          </li>
        } else {
          <li aria-current={number == game.attempts.size and game.is_spelling}>"{number + 1}"</li>
        }
      }
    </ol>
    <p class="total"><b>"{review.applause(game.attempts)}"</b>" applause"</p>
  </div>
}
