// The motion that the puppet is making just now.
import ./motion { Motion }
import ./music
import ./pose { Pose }

pub var current: Motion? = none
pub var progress = 0.0
var start = Pose {}

pub live pose = if @current is some(playing) {
  motion.pose_at(playing, @start, @progress)
} else {
  Pose {}
}

// For someone who has asked for less motion, the puppet holds the pose from this far through.
const still_moment = 0.6

pub action play(next: Motion) {
  restart if running

  music.accompany(next)
  @start = @pose
  @current = next
  is_still = Window.matches_media("(prefers-reduced-motion: reduce)")
  @progress = if is_still { still_moment } else { 0.0 }
  began = await Window.next_frame()
  loop {
    elapsed = (await Window.next_frame() - began) / 1000.0 / motion.seconds(next)
    if elapsed >= 1.0 { break }
    if not is_still { @progress = elapsed }
  }

  @current = none
}

pub fn rest() {
  play.stop()
  @current = none
}
