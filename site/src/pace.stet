// The pace of a scene: the partners' thinking, and the pause after each word.
import ./animation
import ./game
import ./motion
import ./review { Attempt }
import ./stray_taps

const thinking_time = 1.4s
const time_to_correct = 3s
const time_between_words = 4.6s

// The word that has just ended. Nobody moves while the puppet acts it out.
pub var just_ended: Attempt? = none

// Unlike the scene's own answers, these wait for the end of a pause.
pub live is_spelling = @just_ended is none and not game.scene.is_over()
pub live is_over = @just_ended is none and game.scene.is_over()
pub live is_your_turn = @is_spelling and game.scene.board.mover == :you

// Has the puppet act out the move that was just made, and starts any wait that comes after it.
pub fn follow_move() {
  play = game.plays.last() else panic("a move has just been made")
  animation.play(motion.for_play(play))
  if game.scene.correctable_opening() is not none { stray_taps.guard() }
  if play.ending is not none { @just_ended = game.attempts.last() }
}

// Ends the pause after a word.
pub fn go_on() {
  if @just_ended is none { return }
  @just_ended = none
  stray_taps.guard()
  if game.scene.is_over() { animation.play(:bow) }
}

// A new scene begins with no pause, and with the puppet at rest.
pub fn start_over() {
  @just_ended = none
  animation.rest()
}

task move_partners {
  run while @is_spelling and not @is_your_turn

  loop {
    can_correct = game.scene.correctable_opening() is not none
    await sleep(if can_correct { time_to_correct } else { thinking_time })
    if game.try_move(:partner) { follow_move() }
  }
}

task rest_between_words {
  run while @just_ended is not none

  await sleep(time_between_words)
  go_on()
}
