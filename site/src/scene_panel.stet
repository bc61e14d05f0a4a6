// The player's panel while a scene is on: what's happening, their rack, and the words.
import ./game
import ./narration
import ./pace
import ./panel { Panel }
import ./player
import ./prompt_book { PromptBook }
import ./rack { Letter }
import ./review { Attempt }
import ./words

pub view ScenePanel() {
  <Panel class="you" aria-label="Your place" tabindex="-1">
    if game.has_lost_scene {
      <p class="alert" role="alert">
        "Your last scene couldn't be brought back, so this is a new one."
      </p>
    }
    <div class="cue" role="status">
      if pace.just_ended is some(attempt) {
        <h2>{narration.describe_ending(attempt.ending)}</h2>
        <p>{narration.describe_applause(attempt)}</p>
        if attempt.request_met is some(gesture) {
          <strong class="reward">{narration.describe_request_met(gesture)}</strong>
        }
      } else {
        <div class="prompt">
          <h2>{narration.headline(game.scene)}</h2>
          <p>{narration.advice(game.scene, game.lifted)}</p>
        </div>
      }
      if narration.encore_notice(game.scene, pace.just_ended) is some(notice) {
        <strong class="encore">{notice}</strong>
      }
    </div>
    <div class="rack" role="group" aria-label="Your rack">
      for letter in game.scene.your_rack().letters() { <Tile letter={letter}/> }
    </div>
    if pace.just_ended is some(attempt) {
      <Applause attempt={attempt}/>
    } else {
      <Hesitation/>
      <PromptBook/>
    }
  </Panel>
}

view Applause(attempt: Attempt) {
  <div class="applause" class.silent={attempt.applause() == 0}>
    <b>"+{attempt.applause()}"</b>
    <p>"applause"</p>
    <button class="ghost" on.click={pace.go_on()}>"Go on"</button>
  </div>
}

view Tile(letter: Letter) {
  live spelled = game.scene.board.spelled
  live is_hoped_for =
    game.scene.your_hope is some(hope) and words.next_letter(hope, @spelled) == letter

  <button
    class="tile plain"
    class.hoped-for={@is_hoped_for}
    aria-label="Tile {rack.name(letter)}"
    aria-pressed={game.lifted == letter}
    disabled={not pace.is_your_turn or not words.followers(@spelled).has(letter)}
    on.click={player.choose_tile(letter)}
  >
    {rack.name(letter)}
  </button>
}

// The blank's button appears without moving anything, so a second click on a word can't land on it.
view Hesitation() {
  <div class="hesitation">
    <div class="mind">
      <p class="hope">
        if game.scene.your_hope is some(hope) {
          "You hope for " <b>{hope}</b>
        } else {
          "No word in mind yet"
        }
      </p>
      if game.scene.board.hesitations == 2 {
        <small class="warning">"One more drops the word"</small>
      }
    </div>
    if game.scene.letter_for_blank() is some(letter) {
      <button
        class="small play-blank"
        aria-label="Play a blank as {rack.name(letter)}"
        on.click={player.play_blank()}
      >
        "Blank as {rack.name(letter)}"
      </button>
    }
    <button
      class="small"
      class.primary={pace.is_your_turn and game.scene.has_to_hesitate()}
      disabled={not pace.is_your_turn}
      on.click={player.hesitate()}
    >
      "Hesitate"
    </button>
  </div>
}
