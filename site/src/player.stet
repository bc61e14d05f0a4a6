// What the player can do: pick a word or a tile, play a blank, hesitate, or leave for a new scene.
import widgets/dialog
import ./game
import ./history { Step }
import ./pace
import ./rack { Letter }
import ./words

// Makes `word` the player's hope. That corrects their opening if there's still time, and otherwise
// plays the word's next letter if they can.
pub fn choose_word(word: Str) {
  if not pace.is_spelling { return }
  if game.scene.correctable_opening() is not none {
    _ = game.try_step(:correct(word))
  } else {
    is_picked = game.try_step(:pick(word))
    if is_picked { make_move(:play) }
  }
}

// Plays a tile if it's clear which word it's meant for, and otherwise lifts it or puts it back.
pub fn choose_tile(letter: Letter) {
  if not pace.is_your_turn or not game.scene.your_rack().has(letter) { return }
  candidates = words.continued_by(game.scene.board.spelled, letter)
  if game.scene.your_hope is some(hope) and candidates.has(hope) {
    choose_word(copy hope)
  } else if candidates is [only] {
    choose_word(only)
  } else if game.lifted == letter {
    game.put_tile_back()
  } else if not candidates.is_empty() {
    game.lift_tile(letter)
  }
}

pub fn play_blank() { make_move(:blank) }

pub fn hesitate() { make_move(:hesitate) }

fn make_move(step: Step) {
  if not pace.is_your_turn { return }
  if game.try_move(step) { pace.follow_move() }
}

// Deals a new scene in the middle of one, though it asks first once a move has been made.
pub action leave_scene() {
  skip if running

  is_sure = game.plays.is_empty()
    or await dialog.confirm(
      "Leave this scene for a new one?",
      detail: "You won't be able to come back to it, or to watch its replay.",
      accept: "Start a new scene",
      decline: "Keep playing",
      is_destructive: true,
    )
  if is_sure { start_new_scene() }
}

pub fn start_new_scene() {
  game.deal_again()
  pace.start_over()
}
