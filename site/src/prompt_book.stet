// The words that are still within reach, in a row for each letter that the player could add.
import ./game
import ./hints
import ./pace
import ./player
import ./rack { Letter }
import ./seat { Seat }
import ./words

// An empty board has more words than can be taken in, so each row starts with only a few.
const opening_row_size = 3

live board = game.scene.board
live ordered = hints.in_guessing_order(@board)

live meanings = Map.of(seat.partners, partner => (partner, hints.likely_meaning(partner, @board)))

live playable = if pace.is_your_turn {
  game.scene.your_rack().shared_with(words.followers(@board.spelled))
} else {
  rack.Rack()
}

fn words_for(letter: Letter) -> List<Text> {
  row = @ordered.filter(word => words.next_letter(word, @board.spelled) == letter)
  hints.with_requests_next(row, game.scene.standing)
}

pub view PromptBook() {
  live others = @ordered.filter(word => not @playable.has(word[@board.spelled.size]))

  <div class="book" class.roomy={game.lifted is not none or not @board.spelled.is_empty()}>
    if game.lifted is some(letter) {
      <Row letter={letter} limit={words.listed.size}/>
    } else {
      for letter in @playable.letters() {
        <Row
          letter={letter}
          limit={if @board.spelled.is_empty() { opening_row_size } else { words.listed.size }}
        />
      }
      if not @board.spelled.is_empty() and not @others.is_empty() {
        <div class="others">
          // On a phone, the stage may be covering the advice, so the offer to correct is here too.
          <h3>
            if pace.is_your_turn {
              "You can hope for these, but you lack the next letter"
            } else if game.scene.correctable_opening() is some(opened_for) {
              "Not {opened_for}? Pick another word to correct it"
            } else {
              "Still within reach"
            }
          </h3>
          <div class="words">
            for word in @others { <Word word={word}/> }
          </div>
        </div>
      }
    }
  </div>
  if pace.is_your_turn or not @board.spelled.is_empty() { <Legend/> }
}

view Row(letter: Letter, limit: Size) {
  live all = words_for(letter)

  <div class="choices" role="group" aria-label="Words for {rack.name(letter)}">
    <b class="initial" aria-hidden="true">{rack.name(letter)}</b>
    <div class="words">
      for word in @all[..min(limit, @all.size)] { <Word word={word}/> }
      if @all.size > limit {
        <button
          class="more plain"
          aria-label="More words for {rack.name(letter)}"
          on.click={game.lift_tile(letter)}
        >
          "{@all.size - limit} more"
        </button>
      }
    </div>
  </div>
}

view Word(word: Text) {
  live request = game.scene.standing.request_for(word)

  <button
    class="word plain"
    class.repeat={@board.has_finished(word)}
    class.requested={@request is not none}
    aria-label={word}
    aria-description={@request.map(gesture => "Would meet the request for the {gesture.noun()}")}
    aria-pressed={game.scene.your_hope == word}
    on.click={player.choose_word(word)}
  >
    <span class="down">{@board.spelled}</span>
    if word.starts_with(@board.spelled) {
      for at, need in hints.needs(word, game.scene.your_rack(), @board) key at {
        <span class="need {need.due.name}">
          {rack.name(need.letter)}
          <span class="meter"><span style.width="{need.percent}%"></span></span>
        </span>
      }
    }
    for partner, meaning in @meanings if meaning == word {
      <span class="guess {partner.name}" data-name="{partner.title}?"></span>
    }
    if @request is some(gesture) { <span class="mark" data-name={gesture.noun()}></span> }
  </button>
}

view Legend() {
  <p class="legend">
    "A bar is the chance that a hand will hold the letter on its turn: "
    for hand in Seat.all { <span class={hand.name}>"{hand.title} "</span> }
    if not @playable.letters().is_empty() {
      <br/>"A row's first word is what your partners would take you to mean."
    }
  </p>
}
