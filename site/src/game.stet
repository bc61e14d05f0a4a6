// The state of the scene that's being played, and its pace.
import widgets/dialog
import ./animation
import ./career
import ./history { Step }
import ./motion
import ./rack { Letter }
import ./review { Attempt }
import ./saving
import ./words

const thinking_time = 1.4s
const time_to_correct = 3s
const time_between_words = 4.6s
const settling_time = 0.7s

var loaded = saving.load()
var current = @loaded.history

// This is true only until the first move, or another deal.
pub var has_lost_scene = @loaded.has_lost_scene

// The word that has just ended. Nobody moves while the puppet acts it out.
pub var just_ended: Attempt? = none

// A tile that the player has picked up, and has yet to name a word for.
pub var lifted: Letter? = none

pub live deal = @current.deal
pub live rules = @current.rules
pub live scene = @current.scene
pub live plays = @scene.plays()
pub live revealed = @scene.revealed()
pub live attempts = review.attempts(@plays)
pub live is_spelling = @just_ended is none and not @scene.is_over()
pub live is_over = @just_ended is none and @scene.is_over()
pub live is_your_turn = @is_spelling and @scene.board.mover == :you

// The player's panel has just changed, so a tap on it may be meant for what was there before.
pub live is_settling = settle.running

action settle() {
  restart if running

  await sleep(settling_time)
}

// Every move and every pick goes through here. Returns false if the scene doesn't allow it.
fn try_step(step: Step) -> Bool {
  if not @current.add(step) { return false }
  saving.keep_up_to_date(@current)
  true
}

// Deals a new scene in the middle of one, though it asks first once a move has been made.
pub action leave_scene() {
  skip if running

  is_sure = @plays.is_empty()
    or await dialog.confirm(
      "Leave this scene for a new one?",
      detail: "You won't be able to come back to it, or to watch its replay.",
      accept: "Start a new scene",
      decline: "Keep playing",
      is_destructive: true,
    )
  if is_sure { start_new_scene() }
}

pub fn start_new_scene() {
  @current = saving.deal_and_keep()
  @has_lost_scene = false
  @just_ended = none
  @lifted = none
  animation.rest()
}

// Makes `word` the player's hope. That corrects their opening if there's still time, and otherwise
// plays the word's next letter if they can.
pub fn choose_word(word: Str) {
  if not @is_spelling or try_step(:correct(word)) { return }
  if try_step(:pick(word)) and try_step(:play) { show_move() }
}

// Plays a tile if it's clear which word it's meant for, and otherwise lifts it or puts it back.
pub fn choose_tile(letter: Letter) {
  if not @is_your_turn or not @scene.your_rack().has(letter) { return }
  candidates = words.continued_by(@scene.board.spelled, letter)
  if @scene.your_hope is some(hope) and candidates.has(hope) {
    choose_word(copy hope)
  } else if candidates is [only] {
    choose_word(only)
  } else if @lifted == letter {
    put_tile_back()
  } else if not candidates.is_empty() {
    lift_tile(letter)
  }
}

pub fn lift_tile(letter: Letter) { @lifted = letter }

pub fn put_tile_back() { @lifted = none }

pub fn play_blank() {
  if @is_your_turn and try_step(:blank) { show_move() }
}

pub fn hesitate() {
  if @is_your_turn and try_step(:hesitate) { show_move() }
}

// Ends the pause after a word.
pub fn go_on() {
  if @just_ended is none { return }
  @just_ended = none
  settle()
  if @scene.is_over() { animation.play(:bow) }
}

fn show_move() {
  @has_lost_scene = false
  @lifted = none
  play = @plays.last() else panic("a move has just been made")
  next_motion = motion.for_play(play)
  animation.play(next_motion)
  if next_motion is :perform(gesture) { career.learn(gesture) }
  if @scene.is_over() { career.record_scene(review.applause(@attempts)) }
  if @scene.correctable_opening() is not none { settle() }
  if play.ending is not none { @just_ended = @attempts.last() }
}

task move_partners {
  run while @is_spelling and not @is_your_turn

  loop {
    await sleep(if @scene.correctable_opening() is none { thinking_time } else { time_to_correct })
    if try_step(:partner) { show_move() }
  }
}

task rest_between_words {
  run while @just_ended is not none

  await sleep(time_between_words)
  go_on()
}
