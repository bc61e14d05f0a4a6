// The scene's words, and the applause that each has earned.
import ./game
import ./pace
import ./replay
import ./review { Attempt }
import ./scene

pub view Program() {
  <div class="program">
    <ol aria-label="The scene's words">
      for number in 0..game.scene.length() {
        if game.attempts.get(number) is some(attempt) {
          <Entry
            attempt={attempt}
            is_replayed={replay.position is not none and replay.word_number == number}
          />
        } else {
          <li aria-current={number == game.attempts.size and pace.is_spelling}>
            if number < scene.words_before_encore { "{number + 1}" } else { "Encore" }
          </li>
        }
      }
    </ol>
  </div>
}

// During a replay, a word is a button that goes to its first turn.
view Entry(attempt: Attempt, is_replayed: Bool) {
  <li
    class="done"
    class.dropped={attempt.ending is :dropped(_)}
    class.as-meant={attempt.is_as_meant}
    class.replayed={is_replayed}
  >
    <button
      class="plain"
      disabled={replay.position is none}
      on.click={replay.go_to(attempt.first_turn)}
    >
      <span>{attempt.label()}</span>
      <small>" +{attempt.applause()}"</small>
    </button>
  </li>
}
