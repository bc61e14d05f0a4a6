// The words that are still within reach, in a row for each letter that could come next.
import ./game
import ./rack { Letter }
import ./words

pub view PromptBook() {
  live spelled = game.scene.board.spelled
  live letters = words.followers(@spelled)
    .letters()
    .filter(letter => game.lifted is none or game.lifted == letter)

  <ul class="book" aria-label="Words within reach">
    for letter in @letters { <Row letter={letter}/> }
  </ul>
}

view Row(letter: Letter) {
  <li>
    for word in words.continued_by(game.scene.board.spelled, letter) {
      <button class="word" on.click={game.choose_word(word)}>{word}</button>
    }
  </li>
}
