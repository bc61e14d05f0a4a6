// Where the replay has got to. It only reads the scene's record, and asks no partner anything.
import ./animation
import ./game
import ./motion
import ./pace

// This is none while no replay is showing.
pub var position: Size? = none
pub var is_playing = false

pub live turn = if @position is some(at) { game.revealed.get(at) } else { none }

pub live word_number =
  game.attempts.find_where(attempt => attempt.last_turn >= (@position else 0)) else 0

pub live is_at_end = @position == game.plays.size - 1

const reading_time = 1.1

pub fn begin() {
  if not pace.is_over { return }
  show(0)
  @is_playing = true
}

pub fn close() {
  @position = none
  @is_playing = false
  animation.rest()
}

// Going to a turn by hand pauses the replay.
pub fn go_to(at: Int) {
  if @position is none { return }
  @is_playing = false
  if 0 <= at < game.plays.size and @position != at { show(at) }
}

pub fn step(turns: Int) {
  if @position is some(at) { go_to(at + turns) }
}

pub fn play_or_pause() {
  if not @is_playing and @is_at_end { show(0) }
  @is_playing = not @is_playing
}

fn show(at: Size) {
  @position = at
  animation.play(motion.for_play(game.plays[at]))
}

task advance {
  run while @is_playing

  while not @is_at_end {
    shown = @position else return
    seconds = motion.seconds(motion.for_play(game.plays[shown])) + reading_time
    await sleep(Duration.from_ms((seconds * 1000.0).to_int_clamped(0, 10_000)))
    if @position is some(at) { show(at + 1) }
  }

  @is_playing = false
}
