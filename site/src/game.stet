// The state of the scene that's being played. player.stet and pace.stet decide when it changes.
import ./career
import ./history { Step }
import ./rack { Letter }
import ./review
import ./saving
import ./words

var loaded = saving.load()
var current = @loaded.history

// This is true only until the first move, or another deal.
pub var has_lost_scene = @loaded.has_lost_scene

// A tile that the player has picked up, and has yet to name a word for.
pub var lifted: Letter? = none

pub live deal = @current.deal
pub live rules = @current.rules
pub live scene = @current.scene
pub live plays = @scene.plays()
pub live revealed = @scene.revealed()
pub live attempts = review.attempts(@plays)

// Every move, pick and correction goes through here. Returns false if the scene doesn't allow it.
pub fn try_step(step: Step) -> Bool {
  if not @current.add(step) { return false }
  saving.keep_up_to_date(@current)
  true
}

// The same, for a step that's a move.
pub fn try_move(step: Step) -> Bool {
  if not try_step(step) { return false }
  @has_lost_scene = false
  @lifted = none
  add_move_to_career()
  true
}

fn add_move_to_career() {
  if @plays.last()?.ending is some(:finished(word)) {
    career.learn(words.gesture_of(word) else panic("a finished word is listed"))
  }

  if @scene.is_over() { career.record_scene(review.applause(@attempts)) }
}

pub fn deal_again() {
  @current = saving.deal_and_keep()
  @has_lost_scene = false
  @lifted = none
}

pub fn lift_tile(letter: Letter) { @lifted = letter }

pub fn put_tile_back() { @lifted = none }
