// The state of the scene that's being played, and its pace.
import router
import ./animation
import ./career
import ./motion
import ./rack { Letter }
import ./review { Attempt }
import ./scene { Scene }
import ./words

const thinking_time = 1.4s
const time_between_words = 4.6s

pub var deal: Int = deal_in_address() else random_deal()
pub var scene = Scene(@deal)

// The word that has just ended. Nobody moves while the puppet acts it out.
pub var just_ended: Attempt? = none

// A tile that the player has picked up, and has yet to name a word for.
pub var lifted: Letter? = none

pub live plays = @scene.plays()
pub live revealed = @scene.revealed()
pub live attempts = review.attempts(@plays)
pub live is_spelling = @just_ended is none and not @scene.board.is_over()
pub live is_over = @just_ended is none and @scene.board.is_over()
pub live is_your_turn = @is_spelling and @scene.board.mover == :you

fn deal_in_address() -> Int? { (try router.query("deal")).to_int() }

fn random_deal() -> Int { Random.below(1_000_000) }

pub fn start_new_scene() {
  // Otherwise a reload would go back to a deal that came from a link.
  if deal_in_address() is not none { router.replace("/") }
  @deal = random_deal()
  @scene = Scene(@deal)
  @just_ended = none
  @lifted = none
  animation.rest()
}

// Makes `word` the player's hope, and plays its next letter if they can.
pub fn choose_word(word: Str) {
  if not @is_spelling { return }
  @scene.hope_for(word)
  if @scene.wish == word and @scene.play_your_letter() { show_move() }
}

// Plays a tile if it's clear which word it's meant for, and otherwise lifts it or puts it back.
pub fn choose_tile(letter: Letter) {
  if not @is_your_turn or not @scene.your_rack().has(letter) { return }
  candidates = words.continued_by(@scene.board.spelled, letter)
  if @scene.wish is some(wish) and candidates.has(wish) {
    choose_word(copy wish)
  } else if candidates is [only] {
    choose_word(only)
  } else if @lifted == letter {
    put_tile_back()
  } else if not candidates.is_empty() {
    lift_tile(letter)
  }
}

pub fn lift_tile(letter: Letter) { @lifted = letter }

pub fn put_tile_back() { @lifted = none }

pub fn hesitate() {
  if @is_your_turn and @scene.hesitate() { show_move() }
}

// Ends the pause after a word.
pub fn go_on() {
  if @just_ended is none { return }
  @just_ended = none
  if @scene.board.is_over() { animation.play(:bow) }
}

fn show_move() {
  @lifted = none
  turn = @plays.last() else panic("a move has just been made")
  next_motion = motion.for_turn(turn)
  animation.play(next_motion)
  if next_motion is :perform(gesture) { career.learn(gesture) }
  if @scene.board.is_over() { career.record_scene(review.applause(@attempts)) }
  if turn.ending is not none { @just_ended = @attempts.last() }
}

task move_partners {
  run while @is_spelling and not @is_your_turn

  loop {
    await sleep(thinking_time)
    if @scene.let_partner_move() { show_move() }
  }
}

task rest_between_words {
  run while @just_ended is not none

  await sleep(time_between_words)
  go_on()
}
